// The screen that sums up a season.
import extra/term_ui as ui
import ./commentary
import ./game { Game, Summary }
import ./look { accent, muted, strong }
import ./review_screen { ledger_heading, ledger_line }

pub fn show(state: Game) {
  Summary { seed, families, coached, player, expert } = state.summary()
  loss = commentary.per_family(player.loss, families)
  ui.column(padding: (2, 1), () => {
    ui.label(
      commentary.verdict(loss, commentary.per_family(player.luck(), families)),
      style: accent,
    )
  })

  ledger_heading()
  for placement in state.past {
    ledger_line("The {placement.family_name}", placement.player, placement.is_coached)
  }

  ui.separator()
  ledger_line("You", player)
  ledger_line("The expert", expert)

  ui.column(gap: 1, padding: (2, 1), () => {
    ui.column(() => {
      ui.text(commentary.comparison(player, expert))
      if commentary.what_to_work_on(player) is some(lesson) { ui.label(lesson, style: strong) }
    })

    ui.label(commentary.rank_line(loss, coached, families), style: accent)
    ui.label(commentary.how_to_replay(seed), style: muted)
  })

  ui.spacer()
}
