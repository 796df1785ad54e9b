// What each key does in the marsh. Quitting has a file of its own.
import ../game { Game }
import ../nights { Night }
import ./reading { find_on }
import ./sitting { past_rules }

test "arrows, wasd and hjkl all walk" {
  var sitting = past_rules(App.for_marsh(1))
  screen = sitting.press(each("\x1b[C", "d", "l"))
  expect sitting.app.game.player.x == 1 and screen.contains("╫╫@") and screen.contains("turn 1")
}

test "each direction key moves me, or my aim, the way that it points on the screen" {
  (keys, across, down) = each(
    (["\x1b[A", "w", "k"], 0, -1),
    (["\x1b[B", "s", "j"], 0, 1),
    (["\x1b[D", "a", "h"], -2, 0),
    (["\x1b[C", "d", "l"], 2, 0),
  )
  (start, mark) = each(("d", "@"), ("dt", "><"))
  var sitting = past_rules(App.for_marsh(1))
  (column, row) = find_on(sitting.press(start), mark) else panic("it's on the screen")
  expect find_on(sitting.press(each(keys)), mark) == (column + across, row + down)
}

test "space and . each wait one turn" {
  var sitting = past_rules(App.for_marsh(1)), waited = Game.new(1)
  _ = sitting.press(each(" ", "."))
  waited.play(:wait)
  expect sitting.app.game == waited
}

test "f picks up a frog, which counts down and sings beside me, and puts it down again" {
  var sitting = past_rules(App.for_marsh(3))
  expect sitting.press("f").contains("no frog within reach")
  expect sitting.press("df").contains("@2")
  expect sitting.press("  ").contains("@♪")
  expect sitting.text().contains("f drop frog")

  expect sitting.press("f").contains("f lift frog")
  expect sitting.app.game.chorus.carried() is none
}

test "aiming takes no turns, and a pebble lands where it's aimed" {
  var sitting = past_rules(App.for_marsh(1))
  gate = sitting.app.game.marsh.gate
  expect sitting.press("tddddds").contains("><") and sitting.app.game.turns == 0

  expect not sitting.press(each("t", "\r")).contains("><")
  expect sitting.app.game.ripples.map(ripple => ripple.at) == [grid.Spot { x: 5, y: gate.y + 1 }]
  expect sitting.app.game.player == gate and sitting.app.game.pebbles == 2
  expect sitting.press(" ").contains("°")
}

test "the aim stops at the end of my reach, and Esc keeps the pebble" {
  var sitting = past_rules(App.for_marsh(1))
  expect sitting.press("t" + "d".repeat(20)).contains("You can't throw any farther.")
  expect sitting.app.aim?.x == 12

  _ = sitting.press("\x1b")
  expect sitting.app.aim is none and sitting.app.game == Game.new(1)
}

test "the aim stops at the fence, and Enter doesn't start one" {
  var sitting = past_rules(App.for_marsh(1))
  before = sitting.text()
  expect sitting.press("\r") == before
  expect sitting.press("ta").contains("The fence is in the way.")
}

test "there's no aiming without a pebble" {
  expect past_rules(App.for_marsh(1)).press("ttttttt").contains("You're out of pebbles.")
}

test "waiting or pressing f while I aim puts the pebble away, and then acts as usual" {
  var sitting = past_rules(App.for_marsh(3))
  waited = sitting.press("tdd.")
  expect not waited.contains("><") and waited.contains("pebbles 3    turn 1 ")

  refused = sitting.press("tddf")
  expect not refused.contains("><") and refused.lines()[0] == waited.lines()[0]
  expect refused.contains("There's no frog within reach.")
}

test "after I'm caught, I can try again or go on to the next marsh, on the same night" {
  night = each(Night.all)
  var sitting = past_rules(App.for_marsh(1, night))
  expect sitting.press("drn").contains("turn 1")
  expect sitting.press("ad".repeat(40)).contains("Caught after")

  (key, marsh_number) = each(("r", u32(1)), ("n", u32(2)))
  expect sitting.press(key).contains("marsh {marsh_number} ")
  expect sitting.app.game == Game.new(marsh_number, night)
}

test "after the last marsh, n goes on to marsh 0, and keeps the night" {
  var sitting = past_rules(App.for_marsh(4_294_967_295, :fifth))
  expect sitting.press("da".repeat(40)).contains("Caught after")
  expect sitting.press("n").contains("marsh 0    pebbles 3    turn 0 ")
  expect sitting.press("?").contains("within 2 spots")
}
