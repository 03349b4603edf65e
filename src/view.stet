// Chooses the screen to show, and handles the keys that work on all of them.
import extra/term_ui as ui
import ./game { Game }
import ./review_screen
import ./search_screen

// This runs again after every key, so the state may change only inside a handler, such as
// `if ui.is_pressed(…)`.
pub fn show(edit state: Game) {
  if edit state.debrief is some(debrief) {
    review_screen.show(edit debrief)
  } else {
    search_screen.show(edit state)
  }

  if ui.is_pressed(:char('q'), help: "quit") { ui.quit() }
  ui.key_help()
}
