// What the screen shows around the marsh, and what each key does.
import extra/term_ui as ui
import extra/tui { Color, Frame, Key, Run, Style }
import ./app { App }
import ./frogs { Species }
import ./game { Game }
import ./grid { Direction }
import ./nights { Night }
import ./scene
import ./weeks { Week }

pub const title = "A Hole in the Chorus"
const text_color: Color = :rgb(200, 210, 215)
const faint_color: Color = :rgb(125, 140, 150)

// The rules and the card wrap at this width, even on a wide terminal.
const page_width = 72

pub type Line = List<Run>

table keys_for(direction: Direction) -> [Key; 3] {
  :north => [:up, :char('w'), :char('k')]
  :south => [:down, :char('s'), :char('j')]
  :west  => [:left, :char('a'), :char('h')]
  :east  => [:right, :char('d'), :char('l')]
}

// This runs again after every key, so the state changes only inside a handler.
pub fn show(edit app: App) {
  // A crossing that's under way is given up only by answering a question that was already showing.
  claim if (old app).game.turns > 0 and (old app).game.status() == :playing {
    (old app).is_asking_to_quit or ui.quit never called
  }

  // So is a week, from the end of its first crossing until its fifth escape or third catch.
  claim if (old app).week is some(week) and week.wins.size < 5 and week.chances > 0 {
    (week.wins.is_empty() and week.chances == 3)
      or (old app).is_asking_to_quit
      or ui.quit never called
  }

  if app.is_asking_to_quit { show_quit_question(edit app) }
  if ui.is_pressed(:char('q')) {
    if app.is_under_way() { app.ask_to_quit() } else { ui.quit() }
  }

  if app.is_reading_help {
    handle_help_keys(edit app)
  } else if app.is_reading_card {
    handle_card_keys(edit app)
  } else {
    handle_marsh_keys(edit app)
  }

  if app.is_reading_help {
    show_page("rules", help_lines(app.night()))
  } else if app.is_reading_card and app.week is some(week) {
    show_page("card", card_lines(week))
  } else {
    ui.canvas((edit frame) => draw_marsh(edit frame, app))
  }
}

// A dialog takes every key, and what's behind it stays as it was, even how far it has scrolled.
fn show_quit_question(edit app: App) {
  ui.dialog("quit", "", width: :fit, () => {
    ui.text(if app.week is none { "Give up this crossing?" } else { "Give up this week?" })
    ui.text("y quit")
    ui.text("n or esc go back")
    if ui.is_pressed(:char('y')) { ui.quit() }
    if ui.is_pressed(:char('n')) or ui.is_pressed(:escape) { app.keep_playing() }

    // No other key does anything, and this one would suspend the game if it weren't taken.
    _ = ui.is_pressed(:char('z'), mods: :ctrl)
  })
}

fn handle_scrolling_keys(page: Str) {
  for direction in [Direction.north, :south] {
    for key in keys_for(direction) {
      if ui.is_pressed(key) { ui.scroll_by(page, direction.dy) }
    }
  }
}

fn handle_help_keys(edit app: App) {
  handle_scrolling_keys("rules")
  for key in [Key.enter, :escape, :char(' '), :char('?')] {
    if ui.is_pressed(key) { app.toggle_help() }
  }
}

fn handle_card_keys(edit app: App) {
  handle_scrolling_keys("card")
  handle_common_keys(edit app)
}

fn handle_marsh_keys(edit app: App) {
  for direction in Direction.all {
    for key in keys_for(direction) {
      if ui.is_pressed(key) { app.steer(direction) }
    }
  }

  if ui.is_pressed(:char(' ')) or ui.is_pressed(:char('.')) { app.wait() }
  if ui.is_pressed(:char('f')) { app.pick_up_or_put_down() }
  if ui.is_pressed(:char('t')) or (app.aim is not none and ui.is_pressed(:enter)) {
    app.aim_or_throw()
  }

  if ui.is_pressed(:escape) { app.cancel_aim() }
  handle_common_keys(edit app)
}

fn handle_common_keys(edit app: App) {
  if ui.is_pressed(:char('?')) { app.toggle_help() }
  if ui.is_pressed(:enter) { app.go_on() }
  if ui.is_pressed(:char('r')) { app.start_over(ahead: 0) }
  if ui.is_pressed(:char('n')) { app.start_over(ahead: 1) }
}

// The colors are chosen for a dark screen, whatever the terminal's own background is.
fn fill_with_night(edit frame: Frame) {
  blank = " ".repeat(frame.columns)
  for row in 0..frame.rows { frame.put(0, row, blank, Style { background: scene.night }) }
}

fn draw_marsh(edit frame: Frame, app: App) {
  above = heading(app, frame.columns)
  notice = message_and_legend(app, frame.columns)
  keys = tui.wrap(key_help(app, frame.columns), frame.columns)
  spare_rows = max(frame.rows - above.size - notice.size - keys.size, 0)

  // A blank row above and below the marsh is the first thing that a short terminal loses.
  marsh_rows = min(spare_rows, grid.height + 2)
  top = (spare_rows - marsh_rows) / 2
  var window = Frame.new((frame.columns, marsh_rows))
  fill_with_night(edit window)
  scene.draw(edit window, app.game, app.aim)
  below = notice
    + if bearings(app, window) is some(line) { tui.wrap(line, frame.columns) } else { keys }

  fill_with_night(edit frame)
  for row, line in above { put_centered(edit frame, top + row, line) }
  frame.put_frame(0, top + above.size, window)
  for row, line in below {
    put_centered(edit frame, top + above.size + marsh_rows + row, line)
  }
}

fn fits(line: [Run], columns: Size) -> Bool { tui.row_width(line) <= columns }

fn put_centered(edit frame: Frame, row: Int, line: [Run]) {
  frame.put_row(max(frame.columns - tui.row_width(line), 0) / 2, row, line)
}

fn plain(text: Str, color: Color = text_color) -> Run {
  Run { text, style: Style { color, background: scene.night } }
}

fn bold(text: Str, color: Color = text_color) -> Run {
  Run { text, style: Style { color, background: scene.night, bold: true } }
}

fn heading(app: App, columns: Size) -> List<Line> {
  place: List<Text> = ["marsh {app.seed}"]
  crossing: List<Text> = [
    "pebbles {app.game.pebbles}",
    "turn {app.game.turns}",
    "tracks {app.game.tracks}",
  ]
  rows: List<List<Text>> = if app.week is some(week) {
    [
      ["week {week.number}", "night {app.game.watch.night.number()}"] + place,
      ["chances {week.chances}"] + crossing,
    ]
  } else {
    [place + crossing]
  }

  var lines: List<Line> = rows.map(facts => [plain(facts.join("    "), faint_color)])
  lines[0].insert(0, bold("{title}    "))
  if lines.all(line => fits(line, columns)) {
    lines
  } else {
    packed(rows.flat_map(facts => facts), columns)
  }
}

// Fills as few rows as it can, without parting a number from its name.
fn packed(facts: [Text], columns: Size) -> List<Line> {
  var rows = List<Text>()
  for fact in facts {
    if edit rows.last() is some(row) and row.size + 2 + fact.size <= columns {
      row.add("  {fact}")
    } else {
      rows.push(fact)
    }
  }

  rows.flat_map(row => tui.wrap([plain(row, faint_color)], columns))
}

// A message that wraps takes the legend's row, so that the marsh doesn't jump.
fn message_and_legend(app: App, columns: Size) -> List<Line> {
  var lines = tui.wrap([message(app)], columns)
  if lines.size == 1 { lines.push(legend(columns)) }
  lines
}

fn message(app: App) -> Run {
  // While a man hunts, only a refused key or my aim can take the warning's place.
  claim if app.game.status() == :playing and app.game.watch.any_man(man => man.is_hunting()) {
    app.refusal is not none or app.aim is not none or result.text.starts_with("Too quiet!")
  }

  turns = app.game.turns.with_noun("turn", "turns")
  match app.game.status() {
    :escaped => {
      tracks = app.game.tracks.with_noun("track", "tracks")
      stars = game.stars_for(app.game.tracks).with_noun("star", "stars")
      bold(
        "You slip out with your kite after {turns}, with {tracks} and {stars}.",
        scene.kite_color,
      )
    }
    :caught => bold("The lantern swings onto your face. Caught after {turns}!", scene.lantern_color)
    :playing if app.refusal is some(refusal) => plain(refusal.message, scene.warning_color)
    :playing if app.aim is not none =>
      plain("Aim at timid frogs, away from your path.", scene.ripple_color)
    :playing => advice(app.game)
  }
}

table warning(warden_hunts: Bool, apprentice_hunts: Bool) -> Str? {
  true  | false => "Too quiet! The warden is striding toward a silence."
  false | true  => "Too quiet! The apprentice is striding toward a silence."
  true  | true  => "Too quiet! The warden and his apprentice are both hunting."
  false | false => none
}

fn advice(night: Game) -> Run {
  if warning(night.watch.warden.is_hunting(), night.watch.apprentice?.is_hunting() == true)
      is some(text) {
    return plain(text, scene.alarm_color)
  }

  if night.has_kite and night.player == night.marsh.kite {
    return bold("The kite! It takes both hands. Now get back to the gate.", scene.kite_color)
  }

  if night.chorus.carried() is some(frog) {
    return plain("The {frog.species.label} in your hands doesn't feel your footsteps.")
  }

  if not night.has_kite and night.chorus.find_beside(night.player) is some(index) {
    return plain(
      "A {night.chorus.frogs[index].species.label} is within reach. Press f to carry it."
    )
  }

  plain(if night.has_kite { "Get back to the gate." } else { "Fetch your kite from the east." })
}

fn frog_letter(species: Species) -> Run {
  bold(scene.letter(species), scene.frog_color(species, true))
}

// This leaves out what there's no room for, since it's all in the rules too.
fn legend(columns: Size) -> Line {
  species = Species.all.flat_map(each_species => {
    [
      frog_letter(each_species),
      plain(" {each_species.label} {each_species.recovery}   ", faint_color),
    ]
  })

  with_marks = species + [
    bold("·", scene.warning_color),
    plain(" going quiet   ", faint_color),
    bold("×", scene.alarm_color),
    plain(" too quiet", faint_color),
  ]

  if fits(with_marks, columns) { with_marks } else if fits(species, columns) { species } else { [] }
}

fn key_help(app: App, columns: Size) -> Line {
  if app.game.status() != :playing {
    if app.week is not none { return key_list([("enter", "next"), ("q", "quit")]) }
    return key_list([("r", "try this marsh again"), ("n", "next marsh"), ("q", "quit")])
  }

  if app.aim is not none {
    return key_list([("arrows", "aim"), ("t", "throw"), ("esc", "cancel")])
  }

  frog = if app.game.chorus.carried() is none { "lift frog" } else { "drop frog" }
  every_key = key_list([
    ("arrows", "creep"),
    ("space", "wait"),
    ("f", frog),
    ("t", "pebble"),
    ("?", "help"),
    ("q", "quit"),
  ])

  if fits(every_key, columns) { every_key } else { key_list([("?", "help"), ("q", "quit")]) }
}

// Where to find the men who are near but have scrolled out of the marsh's window, if any have.
fn bearings(app: App, window: Frame) -> Line? {
  if app.game.status() != :playing or app.aim is not none { return none }

  men = scene.men_out_of_view(window, app.game)
  if men.is_empty() { return none }

  me = app.game.player
  entries = men.map(((letter, man)) => bearing(letter, man.at.x - me.x, man.at.y - me.y))
  [bold(entries.join("  "), scene.lantern_color)]
}

fn bearing(letter: Str, east: Int, south: Int) -> Text {
  var parts: List<Text> = [letter]
  if east != 0 {
    parts.push(if east > 0 { "→{east}" } else { "←{-east}" })
  }

  if south != 0 {
    parts.push(if south > 0 { "↓{south}" } else { "↑{-south}" })
  }

  parts.join(" ")
}

fn key_list(keys: [(Str, Str)]) -> Line {
  keys.flat_map(((key, effect)) => [bold(" {key}"), plain(" {effect}  ", faint_color)])
}

fn show_page(name: Str, paragraphs: [Line]) {
  ui.with_size((columns, rows) => {
    // This leaves room for a scrollbar.
    width = (columns - 2).clamp(1, page_width)
    lines = paragraphs.flat_map(line => tui.wrap(line, width))
    padding = (max(columns - 2 - width, 0) / 2, max(rows - lines.size, 0) / 2)
    ui.column(
      width: :fill,
      height: :fill,
      padding: padding,
      style: Style { color: text_color, background: scene.night },
      () => {
        ui.scroll(name, takes_focus: false, () => {
          for line in lines { ui.styled_text(line) }
        })
      },
    )
  })
}

pub fn help_lines(night: Night) -> List<Line> {
  blank: Line = [plain(" ")]
  var lines: List<Line> = [
    [bold(title, scene.lantern_color), plain("    Press Enter to creep in.")],
    blank,
    [
      plain("You "),
      bold("@", scene.player_color),
      plain(" have come to fetch your kite "),
      bold("◆~", scene.kite_color),
      plain(" and slip back out of the gate ╫╫."),
    ],
    [plain("Footsteps hush the frogs, and each needs its own count of calm turns:")],
    blank,
  ]
  for species in Species.all {
    label = species.label.pad_end(12)
    lines.push([plain("    "), frog_letter(species), plain("  {label}{species.recovery} turns")])
  }

  sight = if night.reach == 1 { "beside him" } else { "within {night.reach} spots" }

  // A peeper is quiet for these steps and the first wait, and may have paused for two turns before.
  steps = night.patience - 4
  lines += [
    blank,
    [
      plain("Reeds "),
      bold("\"", scene.reed_color),
      plain(" soften a step, so it hushes only frogs within "),
      plain("{frogs.soft_step_radius}, and not {frogs.footstep_radius}."),
    ],
    [
      plain("The warden "),
      bold("W", scene.lantern_color),
      plain(" sees only what's {sight}, but he listens. When a patch "),
      plain("has had no call for {night.patience} turns "),
      bold("×", scene.alarm_color),
      plain(", he wades over at twice your pace. His boots hush frogs too, so from far off "),
      plain("you can see the hole he makes. A patch that's only going quiet is marked "),
      bold("·", scene.warning_color),
      plain("."),
    ],
  ]
  if night.has_apprentice {
    lines.push([
      plain("His apprentice "),
      bold("A", scene.lantern_color),
      plain(" does the same, and a silence draws the nearer man."),
    ])
  }

  lines + [
    [
      plain(
        "A turn that ends with a too-quiet spot within {game.track_radius} of you leaves a track. "
      ),
      plain("Escape with up to {game.three_star_tracks} tracks for three stars, "),
      plain("or {game.two_star_tracks} for two."),
    ],
    blank,
    key_line("arrows", "Creep. So do wasd and hjkl."),
    key_line("space", "Wait, and let bold frogs fill your gap. Try {steps} steps, 2 waits."),
    key_line("f", "Carry a frog to sing for you. The kite will need both hands."),
    key_line("t", "Aim a pebble, and again to toss it and make a false silence."),
    key_line("q", "Quit."),
  ]
}

fn key_line(key: Str, effect: Str) -> Line { [bold(key.pad_end(8)), plain(effect)] }

pub fn card_lines(week: Week) -> List<Line> {
  blank: Line = [plain(" ")]
  headline = if week.is_won() {
    "You won the week!"
  } else if week.is_over() {
    "The week is lost."
  } else {
    "Press Enter to start night {week.night().number()}."
  }

  var lines: List<Line> = [
    [bold("Week {week.number}", scene.lantern_color), plain("    {headline}")],
    blank,
  ]
  for index, win in week.wins {
    turns = win.turns.with_noun("turn", "turns")
    tracks = win.tracks.with_noun("track", "tracks")
    lines.push([
      plain("Night {index + 1}: marsh {win.marsh}, {turns}, {tracks}, "),
      bold(win.stars().with_noun("star", "stars"), scene.kite_color),
    ])
  }

  stars = week.stars().with_noun("star", "stars")
  chances = week.chances.with_noun("chance", "chances")
  lines += [[plain("You have {stars} of {weeks.most_stars}, and {chances} left.")], blank]
  if week.is_over() {
    return lines + [key_list([("r", "try this week again"), ("n", "next week"), ("q", "quit")])]
  }

  lines
    + [[plain(forecast(week))], blank, key_list([("enter", "start"), ("?", "help"), ("q", "quit")])]
}

fn forecast(week: Week) -> Text {
  night = week.night()
  men = if night.has_apprentice {
    "The warden and his apprentice are both out, and their lanterns reach"
  } else {
    "The warden is out alone, and his lantern reaches"
  }

  "Night {night.number()} is in marsh {week.marsh()}, where {night.patience} quiet turns will now be "
    + "too many. {men} {Int(night.reach).with_noun("spot", "spots")}."
}
