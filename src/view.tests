import ./balance { Bot }
import ./view/moves { key_for, spelled, way_through_marsh_10 }
import ./view/reading { find_on, marsh_text, spot_text, warden_warning }
import ./view/sitting { past_rules }

test "the screen shows me, the kite and the keys" {
  expect past_rules(App.for_marsh(1)).text().contains(each("@", "◆~", "q quit", "turn 0"))
}

test "a refused step says why, until the next key" {
  var sitting = past_rules(App.for_marsh(1))
  expect sitting.press("a").contains("The fence is in the way.")
  expect not sitting.press(" ").contains("The fence is in the way.")
}

test "frogs show their calls, and hushed ones count down" {
  var sitting = past_rules(App.for_marsh(1))
  expect sitting.text().contains(each("p♪", "g♪", "B♪"))

  (stepped, waited) = (sitting.press("d"), sitting.press(" "))
  expect ["p2", "g5", "B9"].any(hushed => stepped.contains(hushed))
  expect ["p1", "g4", "B8"].any(hushed => waited.contains(hushed))
}

test "a gap is marked as it grows, and then rouses the warden" {
  var sitting = past_rules(App.for_marsh(1))
  (calm, uneasy, roused) = (sitting.text(), sitting.press("dada"), sitting.press("dada"))

  // The legend has one of each mark.
  expect calm.count("·") == 1 and uneasy.count("·") > 1
  expect calm.count("×") == 1 and roused.count("×") > 1
  expect not calm.contains("Too quiet!") and roused.contains("Too quiet!")
}

test "the warden shows only when he's near" {
  var sitting = past_rules(App.for_marsh(1))
  expect not sitting.text().contains("W")

  while not scene.can_see(sitting.app.game, sitting.app.game.watch.warden) {
    _ = sitting.press("da")
  }

  expect sitting.text().contains("W!")
}

test "the heading counts my pebbles" {
  throws = each(0..=3)
  expect past_rules(App.for_marsh(1)).press("tt".repeat(throws)).contains("pebbles {3 - throws} ")
}

test "in marsh 0, the hunt begins on my seventh step, or on the second night my sixth" {
  (night, steps) = each((Night.first, 7), (Night.second, 6))
  var sitting = past_rules(App.for_marsh(0, night))

  // The legend has a mark too.
  calm = sitting.press("d".repeat(steps - 1))
  expect calm.count("×") == 1 and not calm.contains("Too quiet!")
  expect calm.contains("tracks 0")

  roused = sitting.press("d")
  expect roused.contains("tracks 1")
  expect roused.contains("Too quiet! The warden is striding toward a silence.")
  if night == :second {
    too_quiet = grid.spots.filter(spot => sitting.app.game.watch.misses_call_at(spot))
    expect too_quiet.map(spot => (Int(spot.x), Int(spot.y))) == [(2, 10), (2, 11), (3, 12)]

    // A bullfrog sits on the last, and a frog is drawn in place of a mark.
    expect too_quiet.map(spot => marsh_text(roused, spot.x, spot.y)) == ["× ", "× ", "B8"]
  }
}

test "a stroll can catch me at the gate, though I've made no sound" {
  var sitting = past_rules(App.for_marsh(144, :fifth))
  screen = sitting.press(".".repeat(10))
  expect screen.contains("Caught after 10 turns!") and screen.contains("r try this marsh again")
  expect not sitting.app.game.watch.any_man(man => man.is_hunting())
}

test "all through a night, the keys play the game and the messages say how it stands" {
  (seed, ending) = each((u32(3), game.Status.escaped), (u32(1), game.Status.caught))
  var sitting = past_rules(App.for_marsh(seed)), night = Game.new(seed)
  bot = Bot.new(night)
  while night.status() == :playing {
    action = bot.choose(night)
    night.play(action)
    screen = sitting.press(key_for(action))
    expect sitting.app.game == night and screen.contains("pebbles 3    turn {night.turns}")
    expect screen.contains("You slip out") == (night.status() == :escaped)
    expect screen.contains("Caught after") == (night.status() == :caught)
    expect screen.contains("r try this marsh again") == (night.status() != :playing)

    is_hunted = night.status() == :playing and night.watch.warden.is_hunting()
    expect screen.contains("Too quiet!") == is_hunted
    expect screen.contains("The kite!") == (night.player == night.marsh.kite and not is_hunted)

    expect not (night.has_kite and screen.contains("Fetch your kite"))
    expect sitting.on_terminal((30, 9)).text().contains("@")
  }

  expect night.status() == ending
}

test "the warning says who's hunting, and W shows where the two share a spot" {
  set_time_limit(120s)
  var hunts = Set<(Bool, Bool)>(), meetings = 0

  // They seldom meet, but they do in marsh 20.
  for seed in [0, 1, 2, 3, 4, 5, 6, 7, 8, 20] {
    var sitting = past_rules(App.for_marsh(u32(seed), :fourth))
    bot = Bot.new(sitting.app.game)
    while sitting.app.game.turns < 200 {
      screen = sitting.press(key_for(bot.choose(sitting.app.game)))
      if sitting.app.game.status() != :playing { break }

      warden = sitting.app.game.watch.warden
      apprentice = sitting.app.game.watch.apprentice else panic("he's out on the fourth night")
      hunts.add((warden.is_hunting(), apprentice.is_hunting()))
      expect screen.contains("warden") == warden.is_hunting()
      expect screen.contains("apprentice") == apprentice.is_hunting()
      if apprentice.at == warden.at and scene.can_see(sitting.app.game, warden) {
        meetings += 1
        expect marsh_text(screen, warden.at.x, warden.at.y).starts_with("W")
      }
    }
  }

  expect hunts.size == 4 and meetings > 0
}

test "an escape's message gives my tracks and stars" {
  var sitting = past_rules(App.for_marsh(10))
  screen = sitting.press(spelled(way_through_marsh_10))
  expect screen.contains("You slip out with your kite after 98 turns, with 31 tracks and 1 star.")
  expect screen.contains("marsh 10    pebbles 3    turn 98    tracks 31")
}

// In marsh 0, the last step takes the kite, on turn 59.
const way_to_the_kite = "wddssdddf..ddddddwd..ddd...ddd..dd..dddd..ddsdd..dddd..dddd"
const kite_message = "The kite! It takes both hands. Now get back to the gate."

test "while I wait where the kite lay, its message gives way to the warning" {
  var sitting = past_rules(App.for_marsh(0))
  _ = sitting.press(way_to_the_kite)
  for turn in 59..=68 {
    lines = sitting.text().lines()
    expect lines[0].contains("turn {turn} ")
    expect lines[21].trim() == if 63 <= turn <= 67 { warden_warning } else { kite_message }
    _ = sitting.press(".")
  }
}

test "I'm warned on the very turn that I take the kite" {
  var sitting = past_rules(App.for_marsh(0))
  _ = sitting.press(way_to_the_kite.trim_suffix("d") + "adad")
  expect not sitting.app.game.has_kite

  screen = sitting.press("d")
  expect sitting.app.game.has_kite and sitting.app.game.watch.warden.is_hunting()
  expect screen.contains(warden_warning)
}

test "a refused key and aiming keep their own messages while a man hunts" {
  var sitting = past_rules(App.for_marsh(0))
  (key, own) = each(("f", "The kite takes both hands."), ("t", "Aim at timid frogs"))
  screen = sitting.press("{way_to_the_kite}....{key}")
  expect sitting.app.game.watch.warden.is_hunting()
  expect screen.contains(own) and not screen.contains("Too quiet!")
}

test "a frog isn't put down at the gate, which would hide it" {
  var sitting = past_rules(App.for_marsh(3))
  refused = sitting.press("dfaf")
  expect refused.contains("There's no room for a frog at the gate.") and refused.contains("turn 3")
  expect sitting.app.game.chorus.carried()?.species == :peeper

  screen = sitting.press("wfw")
  (column, row) = find_on(screen, "╫╫") else panic("the gate is on the screen")
  expect screen.contains("turn 6") and spot_text(screen, column, row - 1) == "p2"
}

test "a frog isn't put down on another, where the two would show as one" {
  var sitting = past_rules(App.for_marsh(3))
  refused = sitting.press("dfssaf")
  expect refused.contains("Another frog is sitting here.") and refused.contains("turn 5")
  expect sitting.app.game.chorus.carried()?.species == :peeper
}

test "a frog that would hop onto another lands where the kite lay" {
  var sitting = past_rules(App.for_marsh(0))
  screen = sitting.press("f" + "d".repeat(35) + "ssdww")
  (column, row) = find_on(screen, "@◆") else panic("I hold the kite")
  expect screen.contains("turn 41")
  expect sitting.app.game.player.next(:south) == sitting.app.game.marsh.kite

  // My last step was a soft one, so the bullfrog has begun to count down.
  expect sitting.app.game.marsh.terrain_at(sitting.app.game.player) == :reeds
  expect spot_text(screen, column, row + 1) == "g5" and spot_text(screen, column, row + 2) == "B8"
}

test "a step onto reeds hushes only the frog beside me, and the next, onto mud, hushes them all" {
  var sitting = past_rules(App.for_marsh(31))
  soft = sitting.press("d")
  expect marsh_text(soft, 1, 11) == "@ " and marsh_text(soft, 0, 10) == "p2"
  expect marsh_text(soft, 3, 9) is "g " | "g♪"
  expect marsh_text(soft, 3, 12) is "p " | "p♪" and marsh_text(soft, 1, 14) is "p " | "p♪"

  loud = sitting.press("d")
  expect marsh_text(loud, 2, 11) == "@ " and marsh_text(loud, 3, 9) == "g5"
  for (x, y) in [(0, 10), (3, 12), (1, 14)] { expect marsh_text(loud, x, y) == "p2" }
}

test "two steps through reeds let a peeper behind me sing again" {
  var sitting = past_rules(App.for_marsh(127))
  for steps, behind in ["p2", "p1", "p♪"] {
    screen = sitting.press("d")
    expect marsh_text(screen, steps + 1, 7) == "@ " and screen.contains("turn {steps + 1} ")
    expect marsh_text(screen, 0, 8) == behind and marsh_text(screen, 3, 8) == "p2"
  }
}

test "reeds show beside the marks of a silence" {
  var sitting = past_rules(App.for_marsh(90))
  screen = sitting.press("dddddd")
  expect marsh_text(screen, 3, 12) == `×"` and marsh_text(screen, 2, 9) == `·"`
  expect marsh_text(screen, 2, 10) == "· "
}

test "too-quiet water shows its mark, and water that's only going quiet doesn't" {
  var sitting = past_rules(App.for_marsh(51))
  screen = sitting.press("ddddsddwddd")
  expect screen.contains("tracks 1\n")
  for (x, y) in [(3, 7), (2, 8), (3, 8)] { expect marsh_text(screen, x, y) == "×≈" }
  expect sitting.app.game.watch.quiet_turns(grid.Spot { x: 2, y: 7 }) == 6
  expect marsh_text(screen, 2, 7) == "~≈"
}

test "reeds don't shelter a bullfrog from a pebble four spots away" {
  var sitting = past_rules(App.for_marsh(8))
  (home, target) = (grid.Spot { x: 3, y: 12 }, grid.Spot { x: 7, y: 12 })
  for spot in [home, target] { expect sitting.app.game.marsh.terrain_at(spot) == :reeds }
  expect marsh_text(sitting.text(), 3, 12) is "B " | "B♪"

  screen = sitting.press("tdddddddt")
  expect sitting.app.game.ripples.map(ripple => ripple.at) == [target]
  expect marsh_text(screen, 3, 12) == "B9"
}

test bearing {
  "W", 8, 1   => "W →8 ↓1"
  "A", -3, -9 => "A ←3 ↑9"
  "W", -9, 0  => "W ←9"
  "A", 0, 4   => "A ↓4"
}

test "the message sends me to the kite, offers a frog that's in reach, and then says what it's for" {
  var sitting = past_rules(App.for_marsh(3))
  expect sitting.text().contains("Fetch your kite from the east.")
  expect sitting.press("d").contains("A peeper is within reach. Press f to carry it.")
  expect sitting.press("f").contains("The peeper in your hands doesn't feel your footsteps.")
}

test "once I hold the kite, a frog beside me isn't offered" {
  var sitting = past_rules(App.for_marsh(10))
  screen = sitting.press(spelled("14d 3s 22d 11w 11a"))
  expect screen.contains("turn 61 ") and screen.contains("@◆")
  expect screen.lines()[21].trim() == "Get back to the gate."

  chorus = sitting.app.game.chorus
  beside = chorus.find_beside(sitting.app.game.player) else panic("a frog is beside me")
  expect chorus.frogs[beside].species == :peeper
}

test "I win at the gate, even with the warden beside me" {
  var sitting = past_rules(App.for_marsh(10))
  screen = sitting.press(spelled("14d 3s 22d 11w 15a 2w 10a 3s 11a 6s") + "wswswss")
  (me, warden) = (sitting.app.game.player, sitting.app.game.watch.warden.at)
  expect me == sitting.app.game.marsh.gate and (warden.x - me.x, warden.y - me.y) == (1, -1)
  expect screen.contains("You slip out with your kite after 104 turns, with 36 tracks and 1 star.")
}
