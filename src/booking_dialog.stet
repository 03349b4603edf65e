// The choice of which house to book, which b opens over the search screen.
import extra/term_ui as ui
import ./game { Game }
import ./look { money }
import ./quit_dialog

// Lists the houses that were viewed, with the best first.
pub fn show(edit state: Game, row: Size) {
  known = copy state.round.search.known
  choices = known.viewings.sorted_by(viewing => -known.value_of(viewing))
  ui.dialog("book", "Book which house?", width: :fixed(56), gap: 1, () => {
    chosen = ui.list("choices", choices.size, row, height: :at_most(10), at => {
      name = known.listings[choices[at].house].house.name
      value = known.value_of(choices[at])
      score = money(value - known.fees())
      ui.label("{name.pad_end(20)} worth {money(value).pad_start(6)}   scores {score.pad_start(7)}")
    })

    state.round.screen.booking_row = chosen

    if ui.is_pressed(:enter, help: "book it") { state.round.book(choices[chosen].house) }
    if ui.is_pressed(:escape, help: "one more viewing") { state.round.screen.booking_row = none }
    quit_dialog.handle_q(edit state)
    ui.key_help()
  })
}
