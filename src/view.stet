// What the screen shows around the marsh, and what each key does.
import extra/term_ui as ui
import extra/tui { Color, Frame, Key, Run, Style }
import ./app { App }
import ./frogs { Species }
import ./game { Game }
import ./grid { Direction }
import ./scene
import ./warden

const title = "A Hole in the Chorus"
const text_color: Color = :rgb(200, 210, 215)
const faint_color: Color = :rgb(125, 140, 150)

// The rows that aren't the marsh: a heading above it, and a message, a legend and the keys below.
const frame_rows = 4

type Line = List<Run>

table keys_for(direction: Direction) -> [Key; 3] {
  :north => [:up, :char('w'), :char('k')]
  :south => [:down, :char('s'), :char('j')]
  :west  => [:left, :char('a'), :char('h')]
  :east  => [:right, :char('d'), :char('l')]
}

// This runs again after every key, so the state changes only inside a handler.
pub fn show(edit app: App) {
  if ui.is_pressed(:char('q')) { ui.quit() }
  if app.is_reading_help { handle_help_keys(edit app) } else { handle_marsh_keys(edit app) }

  ui.canvas((edit frame) => {
    fill_with_night(edit frame)
    if app.is_reading_help { draw_help(edit frame) } else { draw_marsh(edit frame, app) }
  })
}

fn handle_help_keys(edit app: App) {
  for key in [Key.enter, :escape, :char(' '), :char('?')] {
    if ui.is_pressed(key) { app.toggle_help() }
  }
}

fn handle_marsh_keys(edit app: App) {
  for direction in Direction.all {
    for key in keys_for(direction) {
      if ui.is_pressed(key) { app.steer(direction) }
    }
  }

  if ui.is_pressed(:char(' ')) or ui.is_pressed(:char('.')) { app.wait() }
  if ui.is_pressed(:char('f')) { app.pick_up_or_put_down() }
  if ui.is_pressed(:char('t')) or (app.aim is not none and ui.is_pressed(:enter)) {
    app.aim_or_throw()
  }

  if ui.is_pressed(:escape) { app.cancel_aim() }
  if ui.is_pressed(:char('?')) { app.toggle_help() }

  // These wait for the end, so that a slip of the finger can't throw a crossing away.
  if app.game.status() != :playing {
    if ui.is_pressed(:char('r')) { app.start_night(app.seed) }
    if ui.is_pressed(:char('n')) { app.start_night(app.seed +% 1) }
  }
}

// The colors are chosen for a dark screen, whatever the terminal's own background is.
fn fill_with_night(edit frame: Frame) {
  blank = " ".repeat(frame.columns)
  for row in 0..frame.rows { frame.put(0, row, blank, Style { background: scene.night }) }
}

fn draw_marsh(edit frame: Frame, app: App) {
  // A blank row above and below the marsh is the first thing that a short terminal loses.
  marsh_rows = (frame.rows - frame_rows).clamp(0, grid.height + 2)
  top = max(frame.rows - frame_rows - marsh_rows, 0) / 2
  var window = Frame.new((frame.columns, marsh_rows))
  fill_with_night(edit window)
  scene.draw(edit window, app.game, app.aim)

  put_centered(edit frame, top, heading(app))
  frame.put_frame(0, top + 1, window)
  for row, line in [[message(app)], legend(), key_help(app)] {
    put_centered(edit frame, top + 1 + marsh_rows + row, line)
  }
}

fn put_centered(edit frame: Frame, row: Int, line: [Run]) {
  frame.put_row(max(frame.columns - tui.row_width(line), 0) / 2, row, line)
}

fn plain(text: Str, color: Color = text_color) -> Run {
  Run { text, style: Style { color, background: scene.night } }
}

fn bold(text: Str, color: Color = text_color) -> Run {
  Run { text, style: Style { color, background: scene.night, bold: true } }
}

fn heading(app: App) -> Line {
  status = "    marsh {app.seed}    pebbles {app.game.pebbles}    turn {app.game.turns}"
  [bold(title), plain(status, faint_color)]
}

fn message(app: App) -> Run {
  turns = app.game.turns.with_noun("turn", "turns")
  match app.game.status() {
    :escaped =>
      bold("You slip out with your kite after {turns}. The frogs sing on.", scene.kite_color)
    :caught => bold("The lantern swings onto your face. Caught after {turns}!", scene.lantern_color)
    :playing if app.refusal is some(refusal) => plain(refusal.message, scene.warning_color)
    :playing if app.aim is not none =>
      plain("Aim at timid frogs, away from your path.", scene.ripple_color)
    :playing => advice(app.game)
  }
}

fn advice(night: Game) -> Run {
  if night.has_kite and night.player == night.marsh.kite {
    return bold("The kite! It takes both hands. Now get back to the gate.", scene.kite_color)
  }

  if night.warden.is_hunting() {
    return plain("Too quiet! The warden is striding toward a silence.", scene.alarm_color)
  }

  if night.chorus.carried() is some(frog) {
    return plain("The {frog.species.label} in your hands doesn't feel your footsteps.")
  }

  if not night.has_kite and night.chorus.find_beside(night.player) is some(index) {
    return plain(
      "A {night.chorus.frogs[index].species.label} is within reach. Press f to carry it."
    )
  }

  plain(if night.has_kite { "Get back to the gate." } else { "Fetch your kite from the east." })
}

fn frog_letter(species: Species) -> Run {
  bold(scene.letter(species), scene.frog_color(species, true))
}

fn legend() -> Line {
  species = Species.all.flat_map(each_species => {
    [
      frog_letter(each_species),
      plain(" {each_species.label} {each_species.recovery}   ", faint_color),
    ]
  })

  species + [
    bold("·", scene.warning_color),
    plain(" going quiet   ", faint_color),
    bold("×", scene.alarm_color),
    plain(" too quiet", faint_color),
  ]
}

fn key_help(app: App) -> Line {
  if app.game.status() != :playing {
    return key_list([("r", "try this marsh again"), ("n", "next marsh"), ("q", "quit")])
  }

  if app.aim is not none {
    return key_list([("arrows", "aim"), ("t", "throw"), ("esc", "cancel")])
  }

  frog = if app.game.chorus.carried() is none { "lift frog" } else { "drop frog" }
  key_list([
    ("arrows", "creep"),
    ("space", "wait"),
    ("f", frog),
    ("t", "pebble"),
    ("?", "help"),
    ("q", "quit"),
  ])
}

fn key_list(keys: [(Str, Str)]) -> Line {
  keys.flat_map(((key, effect)) => [bold(" {key}"), plain(" {effect}  ", faint_color)])
}

fn draw_help(edit frame: Frame) {
  lines = help_lines()
  widest = lines.map(line => tui.row_width(line)).max() else 0
  left = max(frame.columns - widest, 0) / 2
  top = max(frame.rows - lines.size, 0) / 2
  for row, line in lines { frame.put_row(left, top + row, line) }
}

fn help_lines() -> List<Line> {
  var lines: List<Line> = [
    [bold(title, scene.lantern_color), plain("    Press Enter to creep in.")],
    [],
    [
      plain("You "),
      bold("@", scene.player_color),
      plain(" have come to fetch your kite "),
      bold("◆~", scene.kite_color),
      plain(" and slip back out of the gate ╫╫."),
    ],
    [plain("Footsteps hush the frogs, and each needs its own count of calm turns:")],
    [],
  ]
  for species in Species.all {
    label = species.label.pad_end(12)
    lines.push([plain("    "), frog_letter(species), plain("  {label}{species.recovery} turns")])
  }

  lines + [
    [],
    [
      plain("The warden "),
      bold("W", scene.lantern_color),
      plain(" sees only what's beside him, but he listens. When a patch"),
    ],
    [
      plain("has had no call for {warden.patience} turns "),
      bold("×", scene.alarm_color),
      plain(", he wades over at twice your pace. His"),
    ],
    [plain("boots hush frogs too, so from far off you can see the hole he makes.")],
    [],
    key_line("arrows", "Creep. So do wasd and hjkl."),
    key_line("space", "Wait, and let bold frogs fill your gap. Try 3 steps, 2 waits."),
    key_line("f", "Carry a frog to sing for you. The kite will need both hands."),
    key_line("t", "Aim a pebble, and again to toss it and make a false silence."),
    key_line("q", "Quit."),
  ]
}

fn key_line(key: Str, effect: Str) -> Line { [bold(key.pad_end(8)), plain(effect)] }
