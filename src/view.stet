// What the screen shows around the marsh, and what each key does.
import extra/term_ui as ui
import extra/tui { Key, Style }
import ./app { App }
import ./grid { Direction }
import ./scene

pub const title = "A Hole in the Chorus"

table keys_for(direction: Direction) -> [Key; 3] {
  :north => [:up, :char('w'), :char('k')]
  :south => [:down, :char('s'), :char('j')]
  :west  => [:left, :char('a'), :char('h')]
  :east  => [:right, :char('d'), :char('l')]
}

// This runs again after every key, so the state changes only inside a handler.
pub fn show(edit app: App) {
  handle_keys(edit app)
  ui.label(
    "{title}   marsh {app.seed}   pebbles {app.game.pebbles}   turn {app.game.turns}",
    align: :center,
  )
  ui.canvas((edit frame) => scene.draw(edit frame, app.game, app.aim))
  ui.label(message(app), align: :center)
  ui.label(key_help(app), style: Style { dim: true }, align: :center)
}

fn handle_keys(edit app: App) {
  for direction in Direction.all {
    for key in keys_for(direction) {
      if ui.is_pressed(key) { app.steer(direction) }
    }
  }

  if ui.is_pressed(:char(' ')) or ui.is_pressed(:char('.')) { app.wait() }
  if ui.is_pressed(:char('t')) or (app.aim is not none and ui.is_pressed(:enter)) {
    app.aim_or_throw()
  }

  if ui.is_pressed(:char('f')) { app.pick_up_or_put_down() }
  if ui.is_pressed(:escape) { app.cancel_aim() }
  if ui.is_pressed(:char('q')) { ui.quit() }
}

fn message(app: App) -> Str {
  if app.game.status() == :escaped { return "You slip through the gate with your kite." }
  if app.game.status() == :caught { return "The lantern swings onto your face." }
  if app.refusal is some(refusal) { return refusal.message }
  if app.aim is not none { return "Aim at timid frogs, far from where you're going." }
  if app.game.warden.is_hunting() { return "Too quiet! The warden is striding toward a silence." }
  if app.game.has_kite { "You have the kite. Get back to the gate." } else { "Fetch your kite." }
}

fn key_help(app: App) -> Str {
  if app.aim is not none { return "arrows aim   t throw   esc cancel" }
  "arrows creep   space wait   f lift or drop a frog   t toss a pebble   q quit"
}
