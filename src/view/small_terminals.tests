// What a terminal of less than 80 by 24 still shows: me, every word, and the men who are near.
import extra/tui { Frame }
import ../app { App }
import ../balance { Bot }
import ../game { Game }
import ../grid
import ../nights { Night }
import ../scene
import ./lettering { Line, title }
import ./moves { key_for, spelled }
import ./reading { find_on, flowed, last_line, warden_warning }
import ./sitting { Columns, Rows, Sitting, at_rules, past_rules }

test "a small terminal scrolls to keep me in view" {
  expect past_rules(App.for_marsh(1), (30, 9)).press("d").contains("╫╫@")
}

test "a small terminal follows my aim" {
  expect past_rules(App.for_marsh(1), (20, 9)).press("t" + "d".repeat(12)).contains("><")
}

test "a narrow terminal still counts my pebbles" {
  expect past_rules(App.for_marsh(1), (40, 12)).press("tt").contains("pebbles 2")
}

test "a terminal of any size shows how the crossing stands, and what I can do next" (
  columns: Columns,
  rows: Rows,
) {
  set_time_limit(240s)
  (keys, focus, next) = each(
    ("", "@", "? help q quit"),
    ("f", "@", "? help q quit"),
    ("sf", "@", "? help q quit"),
    ("sfwf", "@", "? help q quit"),  // There's no room for a frog at the gate.
    ("dadadada", "@", "? help q quit"),
    ("ttt", "><", "arrows aim t throw esc cancel"),
    ("da".repeat(40), "@", "r try this marsh again n next marsh q quit"),
  )
  var sitting = past_rules(App.for_marsh(1))
  message = sitting.press(keys).lines()[21].trim()
  screen = flowed(sitting.on_terminal((columns, rows)).text())
  expect message.ends_with(".") or message.ends_with("!")
  expect screen.contains(flowed(message)) and screen.contains(focus)

  game = sitting.app.game
  expect screen.contains(" marsh 1 pebbles {game.pebbles} turn {game.turns} tracks {game.tracks} ")
  expect screen.contains(" {next} ")
  expect screen.contains("p peeper") == screen.contains("B bullfrog 9")
  expect screen.contains("· going") == screen.contains("× too quiet")
}

test "any keys work on a screen of any size" (
  marsh_number: u32,
  choices: List<u8>,
  size: (u8, u8),
) {
  keys = "wasdddtf ?rn"
  var sitting = past_rules(App.for_marsh(marsh_number), (Int(size.0) % 100, Int(size.1) % 30))
  for choice in choices.first_items(40) {
    _ = sitting.press("{Char(keys[Int(choice) % keys.size])}")
    expect sitting.app.game.marsh.is_dry(sitting.app.game.player)
  }
}

test "on a small terminal, I can scroll down to the last of the rules" {
  expect past_rules(App.for_marsh(1), (60, 16)).press("?" + "\x1b[B".repeat(30)).contains("Quit.")
}

test "I can read every word of the rules, whatever the terminal's size" (
  columns: Columns,
  rows: Rows,
) {
  set_time_limit(120s)
  var sitting = at_rules(App.for_marsh(1), (columns, rows)), seen = Set<Text>()
  var screen = sitting.text()
  down = each("\x1b[B", "s", "j")
  for _ in 0..60 {
    for word in screen.words() { seen.add(word) }
    screen = sitting.press(down)
  }

  expect past_rules(App.for_marsh(1)).press("?").words().filter(word => not seen.has(word)) == []
}

// Where a man is, counting spots from me.
data Sighting { letter: Char, east: Int, south: Int }

// The men whose letters show in the marsh. Lamplight tells those from the letters of words.
fn men_in_marsh(screen: Frame) -> List<Sighting> {
  (my_column, my_row) = find_on(screen.text(), "@") else panic("I'm on the screen")
  var men = List<Sighting>()
  for row, runs in screen.runs() {
    var column = 0
    for run in runs {
      for letter in run.text.chars {
        if letter is 'W' | 'A' and run.style.background != scene.dark_color {
          men.push(Sighting { letter, east: (column - my_column) / 2, south: row - my_row })
        }

        column += 1
      }
    }
  }

  men
}

fn count_after(entry: Str, arrow: Str) -> Int {
  (_, some(rest)) = entry.cut_text(arrow) else return 0
  rest.cut(' ').0.to_int() else panic("a number follows an arrow")
}

// The men who are listed in place of the keys.
fn men_listed(screen: Frame) -> List<Sighting> {
  line = last_line(screen.text())
  if line.ends_with("? help   q quit") { return [] }

  line.split_text("  ").map(entry => {
    Sighting {
      letter: entry.char_list()[0],
      east: count_after(entry, "→") - count_after(entry, "←"),
      south: count_after(entry, "↓") - count_after(entry, "↑"),
    }
  })
}

// The men who are within 9 of me, to the nearest whole spot.
fn men_near(game: Game) -> List<Sighting> {
  var men: List<(Char, grid.Spot)> = [('W', game.watch.warden.at)]
  if game.watch.apprentice is some(apprentice) { men.push(('A', apprentice.at)) }
  men
    .map(((letter, at)) => {
      Sighting { letter, east: at.x - game.player.x, south: at.y - game.player.y }
    })
    .filter(man => 4 * (man.east * man.east + man.south * man.south) < 19 * 19)
}

test "the line of keys gives way to a man who's near, but has scrolled out of view" {
  var sitting = past_rules(App.for_week(26), (20, 12))
  expect last_line(sitting.press("da".repeat(4))) == "? help   q quit"

  // The heading has four rows, and so has the marsh.
  lines = sitting.press("da".repeat(3)).lines()
  expect lines[3].contains("tracks")
  expect flowed(lines[8..11].join(" ")) == flowed(warden_warning)
  expect lines[11].trim() == "W →1 ↓3"

  var wide = past_rules(App.for_week(26))
  expect last_line(wide.press("da".repeat(7))).starts_with("arrows creep")
}

test "the warden is listed before the apprentice, and neither while I aim" {
  var sitting = past_rules(App.for_marsh(23, :third), (20, 12))
  expect last_line(sitting.press("dddddd")) == "W →8 ↓1  A →5 ↓6"
  expect flowed(sitting.press("t")).ends_with(" arrows aim t throw esc cancel ")
  expect last_line(sitting.press("\x1b")) == "W →8 ↓1  A →5 ↓6"
}

test "a man who's in view isn't listed" {
  var sitting = past_rules(App.for_marsh(43, :third), (20, 12))
  screen = sitting.press("dddddddd")
  expect screen.contains("W") and last_line(screen) == "A →3 ↓7"
}

test "a man whose letter is cut off is listed, though his ! shows" {
  var sitting = past_rules(App.for_marsh(57), (22, 12))
  screen = sitting.press(spelled("13d"))
  expect find_on(screen, "!")?.0 == 0 and men_in_marsh(sitting.frame()).is_empty()
  expect last_line(screen) == "W ←6"
}

test "once I'm caught, the keys show even if the other man is near and out of view" {
  var sitting = past_rules(App.for_marsh(23, :third), (20, 12))
  screen = sitting.press("dddddd" + "ad".repeat(20))
  expect men_near(sitting.app.game).size > men_in_marsh(sitting.frame()).size
  expect flowed(screen).ends_with(" r try this marsh again n next marsh q quit ")
}

test "the men are still listed under a refused key's message" {
  var sitting = past_rules(App.for_marsh(23, :third), (20, 12))
  screen = sitting.press("dddddddd")
  expect flowed(screen).ends_with(" The water is too deep for you. W →5 ↓1 A →3 ↓6 ")
}

// Checks what the screen has to say of the men, after a turn that leaves me playing.
fn expect_danger_to_show(game: Game, screen: Frame) {
  words = flowed(screen.text())
  expect words.contains(" Too quiet! ") == game.watch.any_man(man => man.is_hunting())
  expect words.contains(" warden ") == game.watch.warden.is_hunting()
  expect words.contains(" apprentice ") == (game.watch.apprentice?.is_hunting() == true)

  // Each man who's near shows in the marsh or else is listed, and nobody else does either. Where
  // the two share a spot, the W in the marsh stands for both.
  (near, drawn) = (men_near(game), men_in_marsh(screen))
  unseen = near.filter(man => not drawn.has(man) and not drawn.has(Sighting { ..man, letter: 'W' }))
  expect drawn.all(man => near.has(man))
  expect men_listed(screen) == unseen
}

// What I may do in place of the bot's move. Each takes one turn, or is refused.
table Whim | keys: Str {
  frog     | "f"
  pebble   | "tt"
  north    | "w"
  west     | "a"
}

test "after any turn, a terminal of any size shows the danger that I'm in" (
  number: u32,
  night: Night?,
  columns: Columns,
  rows: Rows,
  whims: List<Whim>,
) {
  set_time_limit(240s)
  start = if night is some(chosen) { App.for_marsh(number, chosen) } else { App.for_week(number) }

  var sitting = past_rules(start, (columns, rows)), waits_at_kite = 0
  bot = Bot.new(start.game)
  for move in 0..200 {
    before = sitting.app.game
    if move % 10 == 0 and whims.get(move / 10) is some(whim) {
      _ = sitting.press(whim.keys)
    } else if before.player == before.marsh.kite and waits_at_kite < 10 {
      // The bot never waits long where the kite lay, as a player might.
      waits_at_kite += 1
      _ = sitting.press(" ")
    } else {
      _ = sitting.press(key_for(bot.choose(before)))
    }

    after = sitting.app.game
    if after.status() != :playing { return }
    if after.turns > before.turns { expect_danger_to_show(after, sitting.frame()) }
  }
}

// Checks a screen of the marsh at 80 by 24, and that a terminal of 20 by 12 loses none of it. The
// tests of weeks call this and `expect_page_to_fit` all through a week that they win.
pub fn expect_marsh_to_fit(sitting: Sitting) {
  lines = sitting.on_terminal((80, 24)).text().lines()
  expect lines[20].is_blank() and lines[2..20].all(line => not line.is_blank())

  screen = sitting.on_terminal((20, 12)).frame()
  small = flowed(screen.text())
  expect small.contains(flowed("{lines[0].trim().trim_prefix(title)} {lines[1]}"))
  expect small.contains(flowed(lines[21])) and small.contains("@")
  if sitting.app.game.status() == :playing {
    expect_danger_to_show(sitting.app.game, screen)
  } else {
    expect small.contains(" q quit ")
  }
}

// Every screen that a terminal shows as I scroll down to the end.
fn scroll_through(start: Sitting, size: (Int, Int)) -> Set<Text> {
  var sitting = start.on_terminal(size), screens = Set<Text>()
  var screen = sitting.text()
  while not screens.has(screen) {
    screens.add(screen)
    screen = sitting.press("s")
  }

  screens
}

// Checks that a card or the rules show whole at 80 by 24, and can all be read at 20 by 12.
pub fn expect_page_to_fit(sitting: Sitting, lines: [Line]) {
  words = flowed(lines.map(line => line.map(run => run.text).join("")).join(" "))
  expect flowed(sitting.on_terminal((80, 24)).text()) == words

  screens = scroll_through(sitting, (20, 12))
  seen = Set.of(screens.keys().flat_map(screen => screen.words().map(word => "{word}")))
  expect words.words().filter(word => not seen.has(word)) == []
}
