// When q quits at once, when it asks first, and how the question is answered. Ctrl-C is tested in
// src/main.tests.
import ../balance { Bot }
import ../game { Status }
import ../grid { Direction }
import ./moves { first_catch, key_for, spelled, third_catch, way_through_marsh_10 }
import ./reading { find_on, flowed }
import ./sitting { Columns, Rows, past_rules }

// Every key but Ctrl-C, as a terminal sends it: each ASCII byte, and then the arrows, Home, End,
// Shift-Tab, Insert, Delete, Page Up, Page Down and F1.
fn single_keys() -> List<Text> {
  typed = List.filled_by(128, byte => "{Char(u8(byte))}").filter(key => key != "\x03")
  sequences = ["[A", "[B", "[C", "[D", "[H", "[F", "[Z", "[2~", "[3~", "[5~", "[6~", "OP"]
  typed + sequences.map(sequence => "\x1b{sequence}")
}

// What I may be in the middle of.
table Activity       | keys: Str {
  walking            | ""
  aiming             | "td"
  reading            | "?"
  aiming_and_reading | "t?"
  lifting            | "f"
  being_refused      | "taaaaaaaaaaaaa"
}

type Steps = List<Direction> where it.size <= 6

test "before a crossing's first turn, q quits at once" {
  // A refused step takes no turn, and r starts the crossing again once I'm caught.
  var sitting = past_rules(App.for_marsh(3))
  _ = sitting.press(each("", "?", "td", "a", "da".repeat(40) + "r") + "q")
  expect sitting.has_quit()
}

test "once I'm caught or have escaped, q quits at once" {
  (marsh_number, ending) = each((u32(3), Status.escaped), (u32(1), Status.caught))
  var sitting = past_rules(App.for_marsh(marsh_number))
  bot = Bot.new(sitting.app.game)
  while sitting.app.game.status() == :playing {
    _ = sitting.press(key_for(bot.choose(sitting.app.game)))
  }

  _ = sitting.press(each("q", "?q"))
  expect sitting.app.game.status() == ending and sitting.has_quit()
}

test "before a week's first turn and once it's over, q quits at once" {
  var sitting = past_rules(App.for_week(5))
  _ = sitting.press(each("", "?", "a", third_catch, "{third_catch}\r", "{third_catch}\rr"))
  expect not sitting.has_quit()

  _ = sitting.press("q")
  expect sitting.has_quit()
}

test "no single key ends a crossing that's under way" (
  marsh_number: u32,
  steps: Steps,
  activity: Activity,
) {
  set_time_limit(120s)
  var start = past_rules(App.for_marsh(marsh_number), (40, 12))
  _ = start.press(" " + steps.map(step => key_for(:walk(step))).join("") + activity.keys)
  if start.app.game.status() != :playing { return }

  var fatal_keys = List<Text>()
  for key in single_keys() {
    var sitting = copy start
    _ = sitting.press(key)
    if sitting.has_quit() or sitting.app.game.turns == 0 { fatal_keys.push(key) }
  }

  expect fatal_keys == []
}

test "all through a week, no single key ends it, and q asks first" {
  set_time_limit(120s)
  escape = spelled(way_through_marsh_10)
  (number, keys) = each(
    (u32(5), "d"),
    (u32(5), first_catch),
    (u32(5), "{first_catch}\r"),
    (u32(5), "{first_catch}\r?"),
    (u32(5), "{first_catch}\r\r"),
    (u32(2), escape),
    (u32(2), "{escape}\r"),
    (u32(2), "{escape}\r\r"),
  )
  var start = past_rules(App.for_week(number), (40, 12))
  before = start.press(keys)
  for key in single_keys() {
    var sitting = copy start
    _ = sitting.press(key)
    expect not sitting.has_quit() and sitting.app.week == start.app.week
    expect sitting.app.is_under_way()
  }

  app = start.app
  expect start.press("q").contains("Give up this week?")
  expect start.press("\rrd" + each("n", "\x1b")) == before and start.app == app
  expect not start.has_quit()

  _ = start.press("qy")
  expect start.has_quit()
}

test "while it asks, d, space and q do nothing, n goes back, and y quits" {
  var sitting = past_rules(App.for_marsh(3))
  before = sitting.press("ddd")
  question = sitting.press("q")
  for key in ["d", " ", "q"] { expect sitting.press(key) == question }
  expect sitting.press("n") == before and before.contains("turn 3")
  expect not sitting.has_quit()

  _ = sitting.press("qy")
  expect sitting.has_quit()
}

test "Esc at the question keeps my aim" {
  var sitting = past_rules(App.for_marsh(3))
  expect sitting.press("dtddq").contains("Give up this crossing?")

  screen = sitting.press("\x1b")
  expect screen.contains("pebbles 3    turn 1") and not screen.contains("Give up")
  (column, row) = find_on(screen, "@") else panic("I'm on the screen")
  expect find_on(screen, "><") == (column + 2 * 2, row)
}

test "q asks at the rules too, and n goes back to them, as far down as I had read" {
  var sitting = past_rules(App.for_marsh(3), each((80, 24), (40, 12)))
  rules = sitting.press("d?sssss")
  expect rules.contains("bullfrog    9 turns")
  expect sitting.press("q").contains("Give up this crossing?")
  expect sitting.press("n") == rules
}

test "only y, n and Esc answer the question, and going back changes nothing" {
  set_time_limit(120s)
  var start = past_rules(App.for_marsh(3), (40, 12))
  before = start.press("d" + each(Activity.all).keys)
  app = start.app
  question = start.press("q")
  expect question.contains("Give up this crossing?")

  for key in single_keys() {
    var sitting = copy start
    screen = sitting.press(key)
    expect sitting.has_quit() == (key == "y")
    if key == "n" or key == "\x1b" {
      expect screen == before and sitting.app == app
    } else if key != "y" {
      expect screen == question and sitting.press("n") == before and sitting.app == app
    }
  }
}

test "I can read the whole question, whatever the terminal's size" (columns: Columns, rows: Rows) {
  set_time_limit(120s)
  size = each((Int(columns), Int(rows)), (20, 12))
  (start, stake) = each(
    (past_rules(App.for_marsh(3), size), "crossing"),
    (past_rules(App.for_week(5), size), "week"),
  )
  var sitting = copy start
  screen = sitting.press("d" + each("", "t", "?") + "q")
  in_the_box = screen.lines().filter_map(line => line.split_text("│").get(1)).join(" ")
  expect flowed(in_the_box) == " Give up this {stake}? y quit n or esc go back "
}
