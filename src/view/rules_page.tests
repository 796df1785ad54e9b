// What the rules page says, and that it fits.
import ../app { App }
import ../game { Game }
import ./reading { flowed }
import ./sitting { at_rules, past_rules }

test "the rules come first, and reading them takes no turns" {
  var sitting = at_rules(App.for_marsh(1))
  expect sitting.press("ddtf").contains("bullfrog    9 turns")
  expect sitting.press(each("\r", " ", "\x1b", "?")).contains("turn 0")
  expect sitting.press("?").contains("Press Enter")
  expect sitting.app.game == Game.new(1)
}

test "the legend and the rules give the counts that I plan by" {
  var sitting = past_rules(App.for_marsh(1))
  expect sitting.text().contains("p peeper 2   g green frog 5   B bullfrog 9")

  rules = sitting.press("?")
  expect rules.contains("has had no call for 7 turns ×")
  expect rules.contains(each("within 4 of you", "15 tracks for three stars, or 30 for two"))
}

test "the rules give the night's own numbers" {
  (night, patience, sight, steps) = each(
    (Night.first, 7, "beside him", 3),
    (Night.second, 6, "beside him", 2),
    (Night.third, 7, "beside him", 3),
    (Night.fourth, 6, "beside him", 2),
    (Night.fifth, 6, "within 2 spots", 2),
  )
  var sitting = at_rules(App.for_marsh(1, night))
  rules = flowed(sitting.text())
  expect rules.contains("no call for {patience} turns") and rules.contains("what's {sight},")
  expect rules.contains("His apprentice A") == (night is :third | :fourth | :fifth)
  expect rules.contains("Try {steps} steps, 2 waits.")
}

test "the rules say what reeds do, and need no scrolling on any night" {
  var sitting = at_rules(App.for_marsh(0, each(Night.all)))
  rules = sitting.text()
  expect rules.contains(`Reeds " soften a step, so it hushes only frogs within 1, and not 3.`)
  expect rules.contains(title) and rules.contains("Quit.")
}

test "the rules all show at 80 by 24, in paragraphs" {
  var sitting = at_rules(App.for_marsh(1, each(Night.all)))
  lines = sitting.text().trim().lines()
  expect lines[0].starts_with("A Hole in the Chorus") and lines[lines.size - 1].ends_with("Quit.")
  expect lines.count(line => line.is_blank()) == 4
}
