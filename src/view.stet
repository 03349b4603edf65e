// Chooses the screen to show, and handles the keys that lead from one to another.
import extra/term_ui as ui
import ./game { Game }
import ./look { money }
import ./review_screen
import ./search_screen
import ./season_screen

// This runs again after every key, so the state may change only inside a handler, such as
// `if ui.is_pressed(…)`.
pub fn show(edit state: Game) {
  title_bar(state)

  // Each screen is left by a different key, so that pressing one twice can't skip a screen or pay
  // for a viewing.
  if state.is_over() {
    season_screen.show(state)
    if ui.is_pressed(:char('p'), help: "play another season") { state = Game.new(state.seed +% 1) }
  } else if edit state.round.debrief is some(debrief) {
    review_screen.show(state.round.guests, edit debrief)
    next = if state.is_last_round() { "end the season" } else { "next family" }
    if ui.is_pressed(:char('n'), help: next) { state.advance() }
  } else {
    search_screen.show(edit state.round)
  }

  if ui.is_pressed(:char('q'), help: "quit") { ui.quit() }
  ui.key_help()
}

fn title_bar(state: Game) {
  (player, expert) = state.totals()
  progress = if state.is_over() {
    "End of the season"
  } else {
    "Family {state.past.size + 1} of {game.weeks.size} · {state.round.week.title}"
  }

  ui.row(gap: 2, padding: (1, 0), style: look.banner, () => {
    ui.label("ONE MORE VIEWING", style: look.banner)
    ui.label(progress, style: look.banner, width: :fill)
    ui.label("You {money(player.score)}  Expert {money(expert.score)}", style: look.banner)
  })
}
