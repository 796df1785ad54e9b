// What the lines around the marsh say: the heading, the message and the footer.
import ../balance { Bot }
import ../game { Status }
import ./moves { key_for, spelled, way_through_marsh_10 }
import ./reading { marsh_text, warden_warning }
import ./sitting { past_rules }

test "the screen shows me, the kite and the keys" {
  expect past_rules(App.for_marsh(1)).text().contains(each("@", "◆~", "q quit", "turn 0"))
}

test "the heading counts my pebbles" {
  throws = each(0..=3)
  expect past_rules(App.for_marsh(1)).press("tt".repeat(throws)).contains("pebbles {3 - throws} ")
}

test "a refused step says why, until the next key" {
  var sitting = past_rules(App.for_marsh(1))
  expect sitting.press("a").contains("The fence is in the way.")
  expect not sitting.press(" ").contains("The fence is in the way.")
}

test "the message sends me to the kite, offers a frog that's in reach, and then says what it's for" {
  var sitting = past_rules(App.for_marsh(3))
  expect sitting.text().contains("Fetch your kite from the east.")
  expect sitting.press("d").contains("A peeper is within reach. Press f to carry it.")
  expect sitting.press("f").contains("The peeper in your hands doesn't feel your footsteps.")
}

test "once I hold the kite, a frog beside me isn't offered" {
  var sitting = past_rules(App.for_marsh(10))
  screen = sitting.press(spelled("14d 3s 22d 11w 11a"))
  expect screen.contains("turn 61 ") and screen.contains("@◆")
  expect screen.lines()[21].trim() == "Get back to the gate."

  chorus = sitting.app.game.chorus
  beside = chorus.find_beside(sitting.app.game.player) else panic("a frog is beside me")
  expect chorus.frogs[beside].species == :peeper
}

test "an escape's message gives my tracks and stars" {
  var sitting = past_rules(App.for_marsh(10))
  screen = sitting.press(spelled(way_through_marsh_10))
  expect screen.contains("You slip out with your kite after 98 turns, with 31 tracks and 1 star.")
  expect screen.contains("marsh 10    pebbles 3    turn 98    tracks 31")
}

test "I win at the gate, even with the warden beside me" {
  var sitting = past_rules(App.for_marsh(10))
  screen = sitting.press(spelled("14d 3s 22d 11w 15a 2w 10a 3s 11a 6s") + "wswswss")
  (me, warden) = (sitting.app.game.player, sitting.app.game.watch.warden.at)
  expect me == sitting.app.game.marsh.gate and (warden.x - me.x, warden.y - me.y) == (1, -1)
  expect screen.contains("You slip out with your kite after 104 turns, with 36 tracks and 1 star.")
}

test "a stroll can catch me at the gate, though I've made no sound" {
  var sitting = past_rules(App.for_marsh(144, :fifth))
  screen = sitting.press(".".repeat(10))
  expect screen.contains("Caught after 10 turns!") and screen.contains("r try this marsh again")
  expect not sitting.app.game.watch.any_man(man => man.is_hunting())
}

test "all through a crossing, the keys play the game and the messages say how it stands" {
  (marsh_number, ending) = each((u32(3), Status.escaped), (u32(1), Status.caught))
  var sitting = past_rules(App.for_marsh(marsh_number)), game = Game.new(marsh_number)
  bot = Bot.new(game)
  while game.status() == :playing {
    action = bot.choose(game)
    game.play(action)
    screen = sitting.press(key_for(action))
    expect sitting.app.game == game and screen.contains("pebbles 3    turn {game.turns}")
    expect screen.contains("You slip out") == (game.status() == :escaped)
    expect screen.contains("Caught after") == (game.status() == :caught)
    expect screen.contains("r try this marsh again") == (game.status() != :playing)

    is_hunted = game.status() == :playing and game.watch.warden.is_hunting()
    expect screen.contains("Too quiet!") == is_hunted
    expect screen.contains("The kite!") == (game.player == game.marsh.kite and not is_hunted)

    expect not (game.has_kite and screen.contains("Fetch your kite"))
    expect sitting.on_terminal((30, 9)).text().contains("@")
  }

  expect game.status() == ending
}

test "the warning says who's hunting, and W shows where the two share a spot" {
  set_time_limit(120s)
  var hunts = Set<(Bool, Bool)>(), meetings = 0

  // They seldom meet, but they do in marsh 20.
  for marsh_number in [0, 1, 2, 3, 4, 5, 6, 7, 8, 20] {
    var sitting = past_rules(App.for_marsh(u32(marsh_number), :fourth))
    bot = Bot.new(sitting.app.game)
    while sitting.app.game.turns < 200 {
      screen = sitting.press(key_for(bot.choose(sitting.app.game)))
      if sitting.app.game.status() != :playing { break }

      warden = sitting.app.game.watch.warden
      apprentice = sitting.app.game.watch.apprentice else panic("he's out on the fourth night")
      hunts.add((warden.is_hunting(), apprentice.is_hunting()))
      expect screen.contains("warden") == warden.is_hunting()
      expect screen.contains("apprentice") == apprentice.is_hunting()
      if apprentice.at == warden.at and scene.can_see(sitting.app.game, warden) {
        meetings += 1
        expect marsh_text(screen, warden.at.x, warden.at.y).starts_with("W")
      }
    }
  }

  expect hunts.size == 4 and meetings > 0
}

// In marsh 0, the last step takes the kite, on turn 59.
const way_to_the_kite = "wddssdddf..ddddddwd..ddd...ddd..dd..dddd..ddsdd..dddd..dddd"
const kite_message = "The kite! It takes both hands. Now get back to the gate."

test "while I wait where the kite lay, its message gives way to the warning" {
  var sitting = past_rules(App.for_marsh(0))
  _ = sitting.press(way_to_the_kite)
  for turn in 59..=68 {
    lines = sitting.text().lines()
    expect lines[0].contains("turn {turn} ")
    expect lines[21].trim() == if 63 <= turn <= 67 { warden_warning } else { kite_message }
    _ = sitting.press(".")
  }
}

test "I'm warned on the very turn that I take the kite" {
  var sitting = past_rules(App.for_marsh(0))
  _ = sitting.press(way_to_the_kite.trim_suffix("d") + "adad")
  expect not sitting.app.game.has_kite

  screen = sitting.press("d")
  expect sitting.app.game.has_kite and sitting.app.game.watch.warden.is_hunting()
  expect screen.contains(warden_warning)
}

test "a refused key and aiming keep their own messages while a man hunts" {
  var sitting = past_rules(App.for_marsh(0))
  (key, own) = each(("f", "The kite takes both hands."), ("t", "Aim at timid frogs"))
  screen = sitting.press("{way_to_the_kite}....{key}")
  expect sitting.app.game.watch.warden.is_hunting()
  expect screen.contains(own) and not screen.contains("Too quiet!")
}
