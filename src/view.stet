// Chooses the screen to show, and handles the keys that lead from one to another.
import extra/term_ui as ui
import ./advice_dialog
import ./booking_dialog
import ./debrief_screen
import ./game { Game }
import ./help_screen
import ./quit_dialog
import ./search_screen
import ./season_screen
import ./title_bar

// In a smaller window, odds would be cut off.
const min_columns = 80
const min_rows = 24

// Any wider, and a house's name would be too far from its odds.
const max_columns = 96

// No screen uses Alt, so Esc and the key after it are two keys, however close together they come.
pub const options = ui.Options { uses_alt: false }

// This runs again after every key, so the state may change only inside a handler, such as
// `if ui.is_pressed(…)`.
pub fn show(edit state: Game) {
  ui.with_size((columns, rows) => {
    if columns < min_columns or rows < min_rows {
      ui.text("Make the window at least {min_columns} columns by {min_rows} rows.")

      // The question may not fit here, so it isn't asked.
      if ui.is_pressed(:char('q'), help: "quit") { ui.quit() }
    } else {
      ui.column(width: :fixed(min(columns, max_columns)), height: :fill, () => {
        title_bar.show(state)
        current_screen(edit state)
      })

      quit_dialog.handle_q(edit state)
      if state.screen.asks_to_quit { quit_dialog.show(state.seed, edit state.screen.asks_to_quit) }
    }

    ui.key_help()
  })
}

// Each screen is left by a different key, so that pressing one twice can't skip a screen or pay for
// a viewing.
fn current_screen(edit state: Game) {
  if state.screen.shows_help {
    help_screen.show()
    if ui.is_pressed(:char(' '), help: "play")
        or ui.is_pressed(:escape)
        or ui.is_pressed(:char('?')) {
      state.screen.shows_help = false
    }

    return
  }

  if state.is_over() {
    season_screen.show(state)
    if ui.is_pressed(:char('p'), help: "play another season") { state.play_again() }
  } else if state.round.debrief is some(debrief) {
    debrief_screen.show(
      state.round.guests,
      debrief,
      state.round.is_coached,
      edit state.round.screen.debrief_rows,
    )
    next = if state.is_last_round() { "end the season" } else { "next family" }
    if ui.is_pressed(:char('n'), help: next) { state.advance() }
  } else {
    search_screen.show(edit state.round)
    if state.round.advice is some(advice) {
      advice_dialog.show(edit state, advice)
    } else if state.round.screen.booking_row is some(row) {
      booking_dialog.show(edit state, row)
    }
  }

  if ui.is_pressed(:char('?'), help: "help") { state.screen.shows_help = true }
}
