// How the tests drive the screen, with no real terminal.
import extra/term_ui as ui
import extra/tui { Frame }
import ../app { App }
import ../view

// Each of these is from the smallest that's of any use to a little more than the game needs.
pub type Columns = Int where 20 <= it <= 84
pub type Rows = Int where 12 <= it <= 26

// A terminal that stays open between keys, so it remembers how far a page has scrolled.
pub type Sitting { pub readonly app: App, session: ui.Session }

// Starts a run, and stays at the rules page that it opens on.
pub fn at_rules(app: App, size: (Int, Int) = (80, 24)) -> Sitting {
  require app.is_reading_rules

  Sitting { app, session: ui.Session.new(size) }
}

// Starts a run, and presses Enter to leave the rules page for the marsh.
pub fn past_rules(app: App, size: (Int, Int) = (80, 24)) -> Sitting {
  var sitting = at_rules(app, size)
  _ = sitting.press("\r")
  sitting
}

// A copy of this run as it stands, on a new terminal of this size.
pub fn Sitting.on_terminal(self, size: (Int, Int)) -> Sitting {
  Sitting { app: @app, session: ui.Session.new(size) }
}

// Returns the text on the screen after these keys.
pub fn Sitting.press(edit self, keys: Str) -> Text {
  @session.send_keys(keys, uses_alt: false)
  @text()
}

pub fn Sitting.text(edit self) -> Text { @frame().text() }

// The screen with its colors.
pub fn Sitting.frame(edit self) -> Frame {
  @session.render((edit provider) => with ui.View = edit provider { view.show(edit @app) })
}

pub fn Sitting.has_quit(self) -> Bool { @session.has_quit() }
