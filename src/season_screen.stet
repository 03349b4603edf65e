// The screen that sums up a season.
import extra/term_ui as ui
import ./game { Game, Summary }
import ./ledger_table
import ./look { accent, muted, strong }
import ./season_words

pub fn show(state: Game) {
  season = state.summary()
  Summary { seed, player, expert, .. } = season
  ui.column(padding: (2, 1), () => ui.label(season_words.verdict(season), style: accent))

  ledger_table.heading()
  for placement in state.past {
    ledger_table.line("The {placement.family_name}", placement.player, placement.is_coached)
  }

  ui.separator()
  ledger_table.line("You", player)
  ledger_table.line("The expert", expert)

  ui.column(gap: 1, padding: (2, 1), () => {
    ui.column(() => {
      ui.text(season_words.comparison(player, expert))
      if season_words.what_to_work_on(player) is some(lesson) { ui.label(lesson, style: strong) }
    })

    ui.label(season_words.rank_line(season), style: accent)
    ui.label(season_words.how_to_replay(seed), style: muted)
  })

  ui.spacer()
}
