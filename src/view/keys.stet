// What each key does on each screen. quitting.stet has q.
import extra/term_ui as ui
import extra/tui { Key }
import ../app { App }
import ../grid { Direction }
import ./card_page
import ./rules_page

table keys_toward(direction: Direction) -> [Key; 3] {
  :north => [:up, :char('w'), :char('k')]
  :south => [:down, :char('s'), :char('j')]
  :west  => [:left, :char('a'), :char('h')]
  :east  => [:right, :char('d'), :char('l')]
}

pub fn handle(edit app: App) {
  if app.is_reading_rules {
    handle_rules_keys(edit app)
  } else if app.is_reading_card {
    handle_card_keys(edit app)
  } else {
    handle_marsh_keys(edit app)
  }
}

fn handle_rules_keys(edit app: App) {
  handle_scrolling_keys(rules_page.name)
  for key in [Key.enter, :escape, :char(' '), :char('?')] {
    if ui.is_pressed(key) { app.toggle_rules() }
  }
}

fn handle_card_keys(edit app: App) {
  handle_scrolling_keys(card_page.name)
  handle_common_keys(edit app)
}

fn handle_marsh_keys(edit app: App) {
  for direction in Direction.all {
    for key in keys_toward(direction) {
      if ui.is_pressed(key) { app.steer(direction) }
    }
  }

  if ui.is_pressed(:char(' ')) or ui.is_pressed(:char('.')) { app.wait() }
  if ui.is_pressed(:char('f')) { app.pick_up_or_put_down() }
  if ui.is_pressed(:char('t')) or (app.aim is not none and ui.is_pressed(:enter)) {
    app.aim_or_throw()
  }

  if ui.is_pressed(:escape) { app.cancel_aim() }
  handle_common_keys(edit app)
}

fn handle_scrolling_keys(page_name: Str) {
  for direction in [Direction.north, :south] {
    for key in keys_toward(direction) {
      if ui.is_pressed(key) { ui.scroll_by(page_name, direction.dy) }
    }
  }
}

// These work in the marsh and on a card.
fn handle_common_keys(edit app: App) {
  if ui.is_pressed(:char('?')) { app.toggle_rules() }
  if ui.is_pressed(:enter) { app.go_on() }
  if ui.is_pressed(:char('r')) { app.start_over(ahead: 0) }
  if ui.is_pressed(:char('n')) { app.start_over(ahead: 1) }
}
