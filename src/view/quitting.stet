// The q key, and the question that it asks before a crossing or a week is thrown away.
import extra/term_ui as ui
import ../app { App }

pub fn handle_q(edit app: App) {
  if ui.is_pressed(:char('q')) {
    if app.is_under_way() { app.ask_to_quit() } else { ui.quit() }
  }
}

// A dialog takes every key, and what's behind it stays as it was, even how far it has scrolled.
pub fn show_question(edit app: App) {
  ui.dialog("quit", "", width: :fit, () => {
    ui.text(if app.week is none { "Give up this crossing?" } else { "Give up this week?" })
    ui.text("y quit")
    ui.text("n or esc go back")
    if ui.is_pressed(:char('y')) { ui.quit() }
    if ui.is_pressed(:char('n')) or ui.is_pressed(:escape) { app.keep_playing() }

    // No other key does anything, and this one would suspend the game if it weren't taken.
    _ = ui.is_pressed(:char('z'), mods: :ctrl)
  })
}
