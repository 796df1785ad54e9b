// Hands out the keys, and shows whichever screen is up. Each has its own module in src/view/.
import extra/term_ui as ui
import ./app { App }
import ./view/card_page
import ./view/keys
import ./view/marsh_screen
import ./view/page
import ./view/quitting
import ./view/rules_page

// This runs again after every key, so the state changes only inside a handler.
pub fn show(edit app: App) {
  // A crossing that's under way is given up only by answering a question that was already showing.
  claim if (old app).game.turns > 0 and (old app).game.status() == :playing {
    (old app).is_asking_to_quit or ui.quit never called
  }

  // So is a week, from the end of its first crossing until its fifth escape or third catch.
  claim if (old app).week is some(week) and week.wins.size < 5 and week.chances > 0 {
    (week.wins.is_empty() and week.chances == 3)
      or (old app).is_asking_to_quit
      or ui.quit never called
  }

  if app.is_asking_to_quit { quitting.show_question(edit app) }
  quitting.handle_q(edit app)
  keys.handle(edit app)

  if app.is_reading_rules {
    page.show(rules_page.name, rules_page.paragraphs(app.night()))
  } else if app.is_reading_card and app.week is some(week) {
    page.show(card_page.name, card_page.paragraphs(week))
  } else {
    ui.canvas((edit frame) => marsh_screen.draw(edit frame, app))
  }
}
