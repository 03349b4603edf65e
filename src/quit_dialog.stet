// What q does: it asks first if there's a season to lose.
import extra/term_ui as ui
import ./game { Game }
import ./look { strong }
import ./season_words

// The largest seed has twenty digits, and its line has to fit whole.
const width = 72

// Listens for q. A dialog keeps every key from the screen behind it, so it has to call this itself.
pub fn handle_q(edit state: Game) {
  if ui.is_pressed(:char('q'), help: "quit") { ask_or_quit(edit state) }
}

fn ask_or_quit(edit state: Game) {
  // **No slip.** It quits only if no season is under way. Otherwise it asks.
  claim if (old state).is_under_way() {
    ui.quit never called and state.screen.asks_to_quit
  } else {
    ui.quit called
  }

  if state.is_under_way() { state.screen.asks_to_quit = true } else { ui.quit() }
}

// The screen has to stay drawn behind this, or its lists would forget their focus and scrolling.
pub fn show(seed: u64, edit is_open: Bool) {
  ui.dialog("quit", "Quit", width: :fixed(width), gap: 1, () => {
    ui.label("Quit this season? It isn't saved.", style: strong)
    ui.label(season_words.how_to_replay(seed))
    if ui.is_pressed(:char('y'), help: "quit") { ui.quit() }
    if ui.is_pressed(:escape, help: "go back") { is_open = false }
    _ = ui.is_pressed(:char('z'), mods: :ctrl)  // Left alone, it would suspend the game.
    ui.key_help()
  })
}
