// The coach's advice, which a opens over the search screen.
import extra/term_ui as ui
import ./coach { Advice }
import ./coach_words
import ./game { Game }
import ./look { strong }
import ./quit_dialog

// Wide enough that no sentence is broken.
const width = 76

// The screen has to stay drawn behind this, or its table would forget its scrolling.
pub fn show(edit state: Game, advice: Advice) {
  ui.dialog("advice", "The coach's advice", width: :fixed(width), gap: 1, () => {
    for lines in coach_words.advice_paragraphs(state.round.search.known, advice) {
      ui.column(
        () => for at, line in lines {
          ui.text(line, style: if at == 0 { strong } else { look.plain })
        }
      )
    }

    if ui.is_pressed(:escape, help: "go back") { state.round.close_advice() }
    quit_dialog.handle_q(edit state)
    _ = ui.is_pressed(:char('z'), mods: :ctrl)  // Left alone, it would suspend the game.
    ui.key_help()
  })
}
