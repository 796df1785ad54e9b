// The screen that a crossing is played on: a heading, the marsh, a message, a legend and a footer.
import extra/tui { Frame, Run, Style }
import ../app { App }
import ../frogs { Species }
import ../game { Game }
import ../grid
import ../scene
import ./lettering { Line, bold, faint_color, frog_letter, hints, plain, title }

pub fn draw(edit frame: Frame, app: App) {
  above = heading(app, frame.columns)
  notice = message_and_legend(app, frame.columns)
  usual_footer = tui.wrap(footer(app, frame.columns), frame.columns)

  // Who is out of view depends on the window's height, so that can't depend on the bearings. They
  // take the usual footer's place, and both are one row on any terminal that's 20 columns or wider.
  spare_rows = max(frame.rows - above.size - notice.size - usual_footer.size, 0)
  window = marsh_window(app, frame.columns, spare_rows)
  below = notice
    + if bearings(app, window) is some(line) { tui.wrap(line, frame.columns) } else { usual_footer }

  top = (spare_rows - window.rows) / 2
  fill_with_dark(edit frame)
  put_centered(edit frame, top, above)
  frame.put_frame(0, top + above.size, window)
  put_centered(edit frame, top + above.size + window.rows, below)
}

// As much of the marsh as there's room for.
fn marsh_window(app: App, columns: Size, spare_rows: Size) -> Frame {
  // A blank row above and below the marsh is the first thing that a short terminal loses.
  var window = Frame.new((columns, min(spare_rows, grid.height + 2)))
  fill_with_dark(edit window)
  scene.draw(edit window, app.game, app.aim)
  window
}

// The colors are chosen for a dark screen, whatever the terminal's own background is.
fn fill_with_dark(edit frame: Frame) {
  blank = " ".repeat(frame.columns)
  for row in 0..frame.rows {
    frame.put(0, row, blank, Style { background: scene.dark_color })
  }
}

fn fits(line: [Run], columns: Size) -> Bool { tui.row_width(line) <= columns }

fn put_centered(edit frame: Frame, top: Int, lines: [Line]) {
  for row, line in lines {
    frame.put_row(max(frame.columns - tui.row_width(line), 0) / 2, top + row, line)
  }
}

fn heading(app: App, columns: Size) -> List<Line> {
  place: List<Text> = ["marsh {app.marsh_number}"]
  crossing: List<Text> = [
    "pebbles {app.game.pebbles}",
    "turn {app.game.turns}",
    "tracks {app.game.tracks}",
  ]
  rows: List<List<Text>> = if app.week is some(week) {
    [
      ["week {week.number}", "night {app.game.watch.night.number()}"] + place,
      ["chances {week.chances}"] + crossing,
    ]
  } else {
    [place + crossing]
  }

  var lines: List<Line> = rows.map(facts => [plain(facts.join("    "), faint_color)])
  lines[0].insert(0, bold("{title}    "))
  if lines.all(line => fits(line, columns)) {
    lines
  } else {
    packed(rows.flat_map(facts => facts), columns)
  }
}

// Fills as few rows as it can, without parting a number from its name.
fn packed(facts: [Text], columns: Size) -> List<Line> {
  var rows = List<Text>()
  for fact in facts {
    if edit rows.last() is some(row) and row.size + 2 + fact.size <= columns {
      row.add("  {fact}")
    } else {
      rows.push(fact)
    }
  }

  rows.flat_map(row => tui.wrap([plain(row, faint_color)], columns))
}

// A message that wraps takes the legend's row, so that the marsh doesn't jump.
fn message_and_legend(app: App, columns: Size) -> List<Line> {
  var lines = tui.wrap([message(app)], columns)
  if lines.size == 1 { lines.push(legend(columns)) }
  lines
}

fn message(app: App) -> Run {
  // While a man hunts, only a refused key or my aim can take the warning's place.
  claim if app.game.status() == :playing and app.game.watch.any_man(man => man.is_hunting()) {
    app.refusal is not none or app.aim is not none or result.text.starts_with("Too quiet!")
  }

  turns = app.game.turns.with_noun("turn", "turns")
  match app.game.status() {
    :escaped => {
      tracks = app.game.tracks.with_noun("track", "tracks")
      stars = game.stars_for(app.game.tracks).with_noun("star", "stars")
      bold(
        "You slip out with your kite after {turns}, with {tracks} and {stars}.",
        scene.kite_color,
      )
    }
    :caught => bold("The lantern swings onto your face. Caught after {turns}!", scene.lantern_color)
    :playing if app.refusal is some(refusal) => plain(refusal.message, scene.warning_color)
    :playing if app.aim is not none =>
      plain("Aim at timid frogs, away from your path.", scene.ripple_color)
    :playing => advice(app.game)
  }
}

table warning(warden_hunts: Bool, apprentice_hunts: Bool) -> Str? {
  true  | false => "Too quiet! The warden is striding toward a silence."
  false | true  => "Too quiet! The apprentice is striding toward a silence."
  true  | true  => "Too quiet! The warden and his apprentice are both hunting."
  false | false => none
}

fn advice(game: Game) -> Run {
  if warning(game.watch.warden.is_hunting(), game.watch.apprentice?.is_hunting() == true)
      is some(text) {
    return plain(text, scene.alarm_color)
  }

  if game.has_kite and game.player == game.marsh.kite {
    return bold("The kite! It takes both hands. Now get back to the gate.", scene.kite_color)
  }

  if game.chorus.carried() is some(frog) {
    return plain("The {frog.species.label} in your hands doesn't feel your footsteps.")
  }

  if not game.has_kite and game.chorus.find_beside(game.player) is some(index) {
    return plain("A {game.chorus.frogs[index].species.label} is within reach. Press f to carry it.")
  }

  plain(if game.has_kite { "Get back to the gate." } else { "Fetch your kite from the east." })
}

// This leaves out what there's no room for, since it's all in the rules too.
fn legend(columns: Size) -> Line {
  species = Species.all.flat_map(each_species => {
    [
      frog_letter(each_species),
      plain(" {each_species.label} {each_species.recovery}   ", faint_color),
    ]
  })

  with_marks = species + [
    bold("·", scene.warning_color),
    plain(" going quiet   ", faint_color),
    bold("×", scene.alarm_color),
    plain(" too quiet", faint_color),
  ]

  if fits(with_marks, columns) { with_marks } else if fits(species, columns) { species } else { [] }
}

// The keys that are of use now, or as many as there's room for.
fn footer(app: App, columns: Size) -> Line {
  if app.game.status() != :playing {
    if app.week is not none { return hints([("enter", "next"), ("q", "quit")]) }
    return hints([("r", "try this marsh again"), ("n", "next marsh"), ("q", "quit")])
  }

  if app.aim is not none {
    return hints([("arrows", "aim"), ("t", "throw"), ("esc", "cancel")])
  }

  frog = if app.game.chorus.carried() is none { "lift frog" } else { "drop frog" }
  every_key = hints([
    ("arrows", "creep"),
    ("space", "wait"),
    ("f", frog),
    ("t", "pebble"),
    ("?", "help"),
    ("q", "quit"),
  ])

  if fits(every_key, columns) { every_key } else { hints([("?", "help"), ("q", "quit")]) }
}

// Where to find the men who are near but have scrolled out of the marsh's window, if any have.
fn bearings(app: App, window: Frame) -> Line? {
  if app.game.status() != :playing or app.aim is not none { return none }

  men = scene.men_out_of_view(window, app.game)
  if men.is_empty() { return none }

  me = app.game.player
  entries = men.map(((letter, man)) => bearing(letter, man.at.x - me.x, man.at.y - me.y))
  [bold(entries.join("  "), scene.lantern_color)]
}

fn bearing(letter: Str, east: Int, south: Int) -> Text {
  var parts: List<Text> = [letter]
  if east != 0 {
    parts.push(if east > 0 { "→{east}" } else { "←{-east}" })
  }

  if south != 0 {
    parts.push(if south > 0 { "↓{south}" } else { "↑{-south}" })
  }

  parts.join(" ")
}

test bearing {
  "W", 8, 1   => "W →8 ↓1"
  "A", -3, -9 => "A ←3 ↑9"
  "W", -9, 0  => "W ←9"
  "A", 0, 4   => "A ↓4"
}
