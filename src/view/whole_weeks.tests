// A week as the player sees it: the crossings, the cards between them, and the score.
import ../app { App }
import ../balance { Bot }
import ../game { Action, Game }
import ../nights { Night }
import ../weeks { Week }
import ./card_page
import ./moves { first_catch, key_for, spelled, third_catch, way_through_marsh_10 }
import ./reading { flowed, last_line }
import ./rules_page
import ./sitting { at_rules, past_rules }
import ./small_terminals { expect_marsh_to_fit, expect_page_to_fit }

test "an escape stays in view until Enter, and then a card leads to the next night" {
  var sitting = past_rules(App.for_week(2))
  escaped = sitting.press(spelled(way_through_marsh_10))
  expect flowed(escaped).contains(" week 2 night 1 marsh 10 chances 3 pebbles 3 turn 98 tracks 31 ")
  expect escaped.contains("after 98 turns, with 31 tracks and 1 star.")
  for key in ["r", "n"] { expect sitting.press(key) == escaped }

  card = sitting.press("\r")
  expect card.contains("Night 1: marsh 10, 98 turns, 31 tracks, 1 star")
  expect card.contains("1 star of 15, and 3 chances left")
  expect flowed(card).contains("Night 2 is in marsh 11, where 6 quiet turns will now be too many.")
  for key in ["r", "n", "d", " "] { expect sitting.press(key) == card }

  screen = sitting.press("\r")
  expect flowed(screen).contains(" week 2 night 2 marsh 11 chances 3 pebbles 3 turn 0 tracks 0 ")
  expect sitting.app.game == Game.new(11, :second)
}

test "after a catch, the card offers the same night again, and counts the chances that are left" {
  var sitting = past_rules(App.for_week(5))
  caught = sitting.press(first_catch)
  expect caught.contains("Caught after") and last_line(caught) == "enter next   q quit"

  card = flowed(sitting.press("\r"))
  expect card.contains("Press Enter to start night 1.")
  expect card.contains("The warden is out alone, and his lantern reaches 1 spot.")
  expect sitting.press("\r{first_catch}\r").contains("You have 0 stars of 15, and 1 chance left.")
}

test "each catch costs one chance, and the third loses the week" {
  var sitting = past_rules(App.for_week(5))
  for chances in [2, 1, 0] {
    expect sitting.app.game == Game.new(25)

    caught = sitting.press("d".repeat(10))
    expect caught.contains("Caught after 10 turns!")
    expect flowed(caught)
      .contains(" night 1 marsh 25 chances {chances} pebbles 3 turn 10 tracks 3 ")
    expect sitting.press("dw .fttrn\x1b") == caught

    card = sitting.press("\r")
    expect card.contains("0 stars of 15, and {chances} chance")
    expect card.contains("The week is lost.") == (chances == 0)
    expect (sitting.press("\r") == card) == (chances == 0)
  }

  (key, number, marsh_number) = each(("r", 5, u32(25)), ("n", 6, u32(30)))
  screen = flowed(sitting.press(key))
  expect screen.contains(
    " week {number} night 1 marsh {marsh_number} chances 3 pebbles 3 turn 0 tracks 0 "
  )
  expect sitting.app.game == Game.new(marsh_number)
}

test "the Enter that throws a pebble doesn't also bring up the card, and the pebble comes back" {
  var sitting = past_rules(App.for_week(5))
  _ = sitting.press("d".repeat(9) + " ")
  expect sitting.press("t\r").contains("Caught after 11 turns!") and sitting.app.game.pebbles == 2
  expect sitting.press("\r\r").contains("chances 2    pebbles 3    turn 0")
}

test "the rules are about the night that's in view, or on a card the coming one" {
  var sitting = past_rules(App.for_week(2))
  expect sitting.press(spelled(way_through_marsh_10) + "?").contains("no call for 7 turns")
  expect sitting.press("\r").contains("You slip out")

  card = sitting.press("\r")
  expect sitting.press("?").contains("no call for 6 turns")
  expect sitting.press("\r") == card
}

// Keys that escape. The bot waits a turn longer at the gate for each try that fails.
fn winning_keys(start: Game) -> Text {
  bot = Bot.new(start)
  for delay in 0..100 {
    var game = copy start, keys = ""
    while game.status() == :playing and game.turns < 400 {
      action: Action = if game.turns < delay { :wait } else { bot.choose(game) }
      game.play(action)
      keys.add(key_for(action))
    }

    if game.status() == :escaped { return keys }
  }

  panic("the bot can't win this night")
}

test "five escapes win the week, and every screen on the way fits, even with the longest numbers" {
  set_time_limit(240s)
  (number, first_marsh, next) = each((u32(2), 10, 3), (u32(4_294_967_295), 4_294_967_291, 0))
  var sitting = past_rules(App.for_week(number)), rows = "", stars = 0, card = ""
  for index, night in Night.all {
    expect sitting.app.game == Game.new(u32(first_marsh + index), night)
    expect_page_to_fit(at_rules(App.for_marsh(1, night)), rules_page.paragraphs(night))
    for key in winning_keys(sitting.app.game).chars {
      _ = sitting.press("{key}")
      expect_marsh_to_fit(sitting)
    }

    (turns, tracks) = (sitting.app.game.turns, sitting.app.game.tracks)
    earned = if tracks > 30 { 1 } else if tracks > 15 { 2 } else { 3 }
    stars += earned
    rows.add(" Night {index + 1}: marsh {first_marsh + index}, {turns} turns, {tracks} tracks,")
    rows.add(" {earned.with_noun("star", "stars")}")

    card = sitting.press("\r")
    expect flowed(card).contains("{rows} You have {stars.with_noun("star", "stars")} of 15, and 3 ")
    expect card.contains("You won the week!") == (night == :fifth)
    expect flowed(card).contains("7 quiet turns") == (night == :second)
    expect flowed(card).contains("apprentice") == (night is :second | :third | :fourth)
    expect flowed(card).contains("reach 2 spots") == (night == :fourth)
    expect_page_to_fit(sitting, card_page.paragraphs(sitting.app.week else panic("it's a week")))
    expect (sitting.press("\r") == card) == (night == :fifth)
  }

  var quitter = copy sitting
  _ = quitter.press("q")
  expect quitter.has_quit()
  expect sitting.press("n").contains("week {next} ") and sitting.app.week == Week.new(u32(next))
}

// Each of these is one key, except that a dash east is ten, which soon gets me caught.
table Press | keys: Str {
  dash      | "dddddddddd"
  enter     | "\r"
  wait      | " "
  throw     | "t"
  help      | "?"
  again     | "r"
  next      | "n"
  quit      | "q"
}

test "whatever I press, my chances are three less my catches, on a screen of any size" (
  presses: List<Press>,
  size: (u8, u8),
) {
  set_time_limit(120s)
  (opening, earlier_catches) = each(("", 0), (third_catch, 3))
  var sitting = past_rules(App.for_week(5), (Int(size.0) % 100, Int(size.1) % 30))
  var catches = earlier_catches
  _ = sitting.press(opening)
  for press in presses.first_items(40) {
    was_playing = sitting.app.game.status() == :playing
    _ = sitting.press(press.keys)
    if sitting.has_quit() { return }

    is_playing = sitting.app.game.status() == :playing
    if was_playing and not is_playing { catches += 1 }
    if catches == 3 and is_playing {
      expect press is :again | :next
      catches = 0
    }

    week = sitting.app.week else panic("it's a week")
    expect week.chances == 3 - catches and week.wins.is_empty()
  }
}
