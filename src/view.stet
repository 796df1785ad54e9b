// What the screen shows around the marsh.
import extra/term_ui as ui
import extra/tui { Frame, Run, Style }
import ./app { App }
import ./frogs { Species }
import ./game { Game }
import ./grid
import ./scene
import ./view/card_page
import ./view/keys
import ./view/lettering { Line, bold, faint_color, frog_letter, hints, plain, title }
import ./view/page
import ./view/quitting
import ./view/rules_page

// This runs again after every key, so the state changes only inside a handler.
pub fn show(edit app: App) {
  // A crossing that's under way is given up only by answering a question that was already showing.
  claim if (old app).game.turns > 0 and (old app).game.status() == :playing {
    (old app).is_asking_to_quit or ui.quit never called
  }

  // So is a week, from the end of its first crossing until its fifth escape or third catch.
  claim if (old app).week is some(week) and week.wins.size < 5 and week.chances > 0 {
    (week.wins.is_empty() and week.chances == 3)
      or (old app).is_asking_to_quit
      or ui.quit never called
  }

  if app.is_asking_to_quit { quitting.show_question(edit app) }
  quitting.handle_q(edit app)
  keys.handle(edit app)

  if app.is_reading_rules {
    page.show(rules_page.name, rules_page.paragraphs(app.night()))
  } else if app.is_reading_card and app.week is some(week) {
    page.show(card_page.name, card_page.paragraphs(week))
  } else {
    ui.canvas((edit frame) => draw_marsh(edit frame, app))
  }
}

// The colors are chosen for a dark screen, whatever the terminal's own background is.
fn fill_with_night(edit frame: Frame) {
  blank = " ".repeat(frame.columns)
  for row in 0..frame.rows { frame.put(0, row, blank, Style { background: scene.night }) }
}

fn draw_marsh(edit frame: Frame, app: App) {
  above = heading(app, frame.columns)
  notice = message_and_legend(app, frame.columns)
  keys = tui.wrap(key_help(app, frame.columns), frame.columns)
  spare_rows = max(frame.rows - above.size - notice.size - keys.size, 0)

  // A blank row above and below the marsh is the first thing that a short terminal loses.
  marsh_rows = min(spare_rows, grid.height + 2)
  top = (spare_rows - marsh_rows) / 2
  var window = Frame.new((frame.columns, marsh_rows))
  fill_with_night(edit window)
  scene.draw(edit window, app.game, app.aim)
  below = notice
    + if bearings(app, window) is some(line) { tui.wrap(line, frame.columns) } else { keys }

  fill_with_night(edit frame)
  for row, line in above { put_centered(edit frame, top + row, line) }
  frame.put_frame(0, top + above.size, window)
  for row, line in below {
    put_centered(edit frame, top + above.size + marsh_rows + row, line)
  }
}

fn fits(line: [Run], columns: Size) -> Bool { tui.row_width(line) <= columns }

fn put_centered(edit frame: Frame, row: Int, line: [Run]) {
  frame.put_row(max(frame.columns - tui.row_width(line), 0) / 2, row, line)
}

fn heading(app: App, columns: Size) -> List<Line> {
  place: List<Text> = ["marsh {app.seed}"]
  crossing: List<Text> = [
    "pebbles {app.game.pebbles}",
    "turn {app.game.turns}",
    "tracks {app.game.tracks}",
  ]
  rows: List<List<Text>> = if app.week is some(week) {
    [
      ["week {week.number}", "night {app.game.watch.night.number()}"] + place,
      ["chances {week.chances}"] + crossing,
    ]
  } else {
    [place + crossing]
  }

  var lines: List<Line> = rows.map(facts => [plain(facts.join("    "), faint_color)])
  lines[0].insert(0, bold("{title}    "))
  if lines.all(line => fits(line, columns)) {
    lines
  } else {
    packed(rows.flat_map(facts => facts), columns)
  }
}

// Fills as few rows as it can, without parting a number from its name.
fn packed(facts: [Text], columns: Size) -> List<Line> {
  var rows = List<Text>()
  for fact in facts {
    if edit rows.last() is some(row) and row.size + 2 + fact.size <= columns {
      row.add("  {fact}")
    } else {
      rows.push(fact)
    }
  }

  rows.flat_map(row => tui.wrap([plain(row, faint_color)], columns))
}

// A message that wraps takes the legend's row, so that the marsh doesn't jump.
fn message_and_legend(app: App, columns: Size) -> List<Line> {
  var lines = tui.wrap([message(app)], columns)
  if lines.size == 1 { lines.push(legend(columns)) }
  lines
}

fn message(app: App) -> Run {
  // While a man hunts, only a refused key or my aim can take the warning's place.
  claim if app.game.status() == :playing and app.game.watch.any_man(man => man.is_hunting()) {
    app.refusal is not none or app.aim is not none or result.text.starts_with("Too quiet!")
  }

  turns = app.game.turns.with_noun("turn", "turns")
  match app.game.status() {
    :escaped => {
      tracks = app.game.tracks.with_noun("track", "tracks")
      stars = game.stars_for(app.game.tracks).with_noun("star", "stars")
      bold(
        "You slip out with your kite after {turns}, with {tracks} and {stars}.",
        scene.kite_color,
      )
    }
    :caught => bold("The lantern swings onto your face. Caught after {turns}!", scene.lantern_color)
    :playing if app.refusal is some(refusal) => plain(refusal.message, scene.warning_color)
    :playing if app.aim is not none =>
      plain("Aim at timid frogs, away from your path.", scene.ripple_color)
    :playing => advice(app.game)
  }
}

table warning(warden_hunts: Bool, apprentice_hunts: Bool) -> Str? {
  true  | false => "Too quiet! The warden is striding toward a silence."
  false | true  => "Too quiet! The apprentice is striding toward a silence."
  true  | true  => "Too quiet! The warden and his apprentice are both hunting."
  false | false => none
}

fn advice(night: Game) -> Run {
  if warning(night.watch.warden.is_hunting(), night.watch.apprentice?.is_hunting() == true)
      is some(text) {
    return plain(text, scene.alarm_color)
  }

  if night.has_kite and night.player == night.marsh.kite {
    return bold("The kite! It takes both hands. Now get back to the gate.", scene.kite_color)
  }

  if night.chorus.carried() is some(frog) {
    return plain("The {frog.species.label} in your hands doesn't feel your footsteps.")
  }

  if not night.has_kite and night.chorus.find_beside(night.player) is some(index) {
    return plain(
      "A {night.chorus.frogs[index].species.label} is within reach. Press f to carry it."
    )
  }

  plain(if night.has_kite { "Get back to the gate." } else { "Fetch your kite from the east." })
}

// This leaves out what there's no room for, since it's all in the rules too.
fn legend(columns: Size) -> Line {
  species = Species.all.flat_map(each_species => {
    [
      frog_letter(each_species),
      plain(" {each_species.label} {each_species.recovery}   ", faint_color),
    ]
  })

  with_marks = species + [
    bold("·", scene.warning_color),
    plain(" going quiet   ", faint_color),
    bold("×", scene.alarm_color),
    plain(" too quiet", faint_color),
  ]

  if fits(with_marks, columns) { with_marks } else if fits(species, columns) { species } else { [] }
}

fn key_help(app: App, columns: Size) -> Line {
  if app.game.status() != :playing {
    if app.week is not none { return hints([("enter", "next"), ("q", "quit")]) }
    return hints([("r", "try this marsh again"), ("n", "next marsh"), ("q", "quit")])
  }

  if app.aim is not none {
    return hints([("arrows", "aim"), ("t", "throw"), ("esc", "cancel")])
  }

  frog = if app.game.chorus.carried() is none { "lift frog" } else { "drop frog" }
  every_key = hints([
    ("arrows", "creep"),
    ("space", "wait"),
    ("f", frog),
    ("t", "pebble"),
    ("?", "help"),
    ("q", "quit"),
  ])

  if fits(every_key, columns) { every_key } else { hints([("?", "help"), ("q", "quit")]) }
}

// Where to find the men who are near but have scrolled out of the marsh's window, if any have.
fn bearings(app: App, window: Frame) -> Line? {
  if app.game.status() != :playing or app.aim is not none { return none }

  men = scene.men_out_of_view(window, app.game)
  if men.is_empty() { return none }

  me = app.game.player
  entries = men.map(((letter, man)) => bearing(letter, man.at.x - me.x, man.at.y - me.y))
  [bold(entries.join("  "), scene.lantern_color)]
}

fn bearing(letter: Str, east: Int, south: Int) -> Text {
  var parts: List<Text> = [letter]
  if east != 0 {
    parts.push(if east > 0 { "→{east}" } else { "←{-east}" })
  }

  if south != 0 {
    parts.push(if south > 0 { "↓{south}" } else { "↑{-south}" })
  }

  parts.join(" ")
}
