// What the marsh shows as I play. Each other part of the screen has its tests in src/view/.
import ./grid
import ./nights { Night }
import ./scene
import ./view/reading { find_on, marsh_text, spot_text }
import ./view/sitting { past_rules }

test "frogs show their calls, and hushed ones count down" {
  var sitting = past_rules(App.for_marsh(1))
  expect sitting.text().contains(each("p♪", "g♪", "B♪"))

  (stepped, waited) = (sitting.press("d"), sitting.press(" "))
  expect ["p2", "g5", "B9"].any(hushed => stepped.contains(hushed))
  expect ["p1", "g4", "B8"].any(hushed => waited.contains(hushed))
}

test "a gap is marked as it grows, and then rouses the warden" {
  var sitting = past_rules(App.for_marsh(1))
  (calm, uneasy, roused) = (sitting.text(), sitting.press("dada"), sitting.press("dada"))

  // The legend has one of each mark.
  expect calm.count("·") == 1 and uneasy.count("·") > 1
  expect calm.count("×") == 1 and roused.count("×") > 1
  expect not calm.contains("Too quiet!") and roused.contains("Too quiet!")
}

test "the warden shows only when he's near" {
  var sitting = past_rules(App.for_marsh(1))
  expect not sitting.text().contains("W")

  while not scene.can_see(sitting.app.game, sitting.app.game.watch.warden) {
    _ = sitting.press("da")
  }

  expect sitting.text().contains("W!")
}

test "in marsh 0, the hunt begins on my seventh step, or on the second night my sixth" {
  (night, steps) = each((Night.first, 7), (Night.second, 6))
  var sitting = past_rules(App.for_marsh(0, night))

  // The legend has a mark too.
  calm = sitting.press("d".repeat(steps - 1))
  expect calm.count("×") == 1 and not calm.contains("Too quiet!")
  expect calm.contains("tracks 0")

  roused = sitting.press("d")
  expect roused.contains("tracks 1")
  expect roused.contains("Too quiet! The warden is striding toward a silence.")
  if night == :second {
    too_quiet = grid.spots.filter(spot => sitting.app.game.watch.is_too_quiet(spot))
    expect too_quiet.map(spot => (Int(spot.x), Int(spot.y))) == [(2, 10), (2, 11), (3, 12)]

    // A bullfrog sits on the last, and a frog is drawn in place of a mark.
    expect too_quiet.map(spot => marsh_text(roused, spot.x, spot.y)) == ["× ", "× ", "B8"]
  }
}

test "a frog isn't put down at the gate, which would hide it" {
  var sitting = past_rules(App.for_marsh(3))
  refused = sitting.press("dfaf")
  expect refused.contains("There's no room for a frog at the gate.") and refused.contains("turn 3")
  expect sitting.app.game.chorus.carried()?.species == :peeper

  screen = sitting.press("wfw")
  (column, row) = find_on(screen, "╫╫") else panic("the gate is on the screen")
  expect screen.contains("turn 6") and spot_text(screen, column, row - 1) == "p2"
}

test "a frog isn't put down on another, where the two would show as one" {
  var sitting = past_rules(App.for_marsh(3))
  refused = sitting.press("dfssaf")
  expect refused.contains("Another frog is sitting here.") and refused.contains("turn 5")
  expect sitting.app.game.chorus.carried()?.species == :peeper
}

test "a frog that would hop onto another lands where the kite lay" {
  var sitting = past_rules(App.for_marsh(0))
  screen = sitting.press("f" + "d".repeat(35) + "ssdww")
  (column, row) = find_on(screen, "@◆") else panic("I hold the kite")
  expect screen.contains("turn 41")
  expect sitting.app.game.player.next(:south) == sitting.app.game.marsh.kite

  // My last step was a soft one, so the bullfrog has begun to count down.
  expect sitting.app.game.marsh.terrain_at(sitting.app.game.player) == :reeds
  expect spot_text(screen, column, row + 1) == "g5" and spot_text(screen, column, row + 2) == "B8"
}

test "a step onto reeds hushes only the frog beside me, and the next, onto mud, hushes them all" {
  var sitting = past_rules(App.for_marsh(31))
  soft = sitting.press("d")
  expect marsh_text(soft, 1, 11) == "@ " and marsh_text(soft, 0, 10) == "p2"
  expect marsh_text(soft, 3, 9) is "g " | "g♪"
  expect marsh_text(soft, 3, 12) is "p " | "p♪" and marsh_text(soft, 1, 14) is "p " | "p♪"

  loud = sitting.press("d")
  expect marsh_text(loud, 2, 11) == "@ " and marsh_text(loud, 3, 9) == "g5"
  for (x, y) in [(0, 10), (3, 12), (1, 14)] { expect marsh_text(loud, x, y) == "p2" }
}

test "two steps through reeds let a peeper behind me sing again" {
  var sitting = past_rules(App.for_marsh(127))
  for steps, behind in ["p2", "p1", "p♪"] {
    screen = sitting.press("d")
    expect marsh_text(screen, steps + 1, 7) == "@ " and screen.contains("turn {steps + 1} ")
    expect marsh_text(screen, 0, 8) == behind and marsh_text(screen, 3, 8) == "p2"
  }
}

test "reeds show beside the marks of a silence" {
  var sitting = past_rules(App.for_marsh(90))
  screen = sitting.press("dddddd")
  expect marsh_text(screen, 3, 12) == `×"` and marsh_text(screen, 2, 9) == `·"`
  expect marsh_text(screen, 2, 10) == "· "
}

test "too-quiet water shows its mark, and water that's only going quiet doesn't" {
  var sitting = past_rules(App.for_marsh(51))
  screen = sitting.press("ddddsddwddd")
  expect screen.contains("tracks 1\n")
  for (x, y) in [(3, 7), (2, 8), (3, 8)] { expect marsh_text(screen, x, y) == "×≈" }
  expect sitting.app.game.watch.quiet_turns(grid.Spot { x: 2, y: 7 }) == 6
  expect marsh_text(screen, 2, 7) == "~≈"
}

test "reeds don't shelter a bullfrog from a pebble four spots away" {
  var sitting = past_rules(App.for_marsh(8))
  (home, target) = (grid.Spot { x: 3, y: 12 }, grid.Spot { x: 7, y: 12 })
  for spot in [home, target] { expect sitting.app.game.marsh.terrain_at(spot) == :reeds }
  expect marsh_text(sitting.text(), 3, 12) is "B " | "B♪"

  screen = sitting.press("tdddddddt")
  expect sitting.app.game.ripples.map(ripple => ripple.at) == [target]
  expect marsh_text(screen, 3, 12) == "B9"
}
