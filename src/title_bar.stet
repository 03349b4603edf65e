// The band at the top of every screen, with the season's progress and both totals.
import extra/term_ui as ui
import ./game { Game }
import ./look { money }

pub fn show(state: Game) {
  season = state.summary()
  whose = if season.coached > 0 { "Coached" } else { "You" }
  progress = if state.is_over() {
    "End of the season"
  } else {
    "Family {state.past.size + 1} of {game.weeks.size} · {state.round.week.title}"
  }

  ui.row(gap: 2, padding: (1, 0), style: look.banner, () => {
    ui.label("ONE MORE VIEWING")
    ui.label(progress, width: :fill)
    ui.label("{whose} {money(season.player.score)}  Expert {money(season.expert.score)}")
  })
}
