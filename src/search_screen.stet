// The screen on which the player searches the catalog.
import extra/term_ui as ui
import ./game { Game }
import ./house { Feature }
import ./listing { Grade, Listing }
import ./look { grade_style, money }

type Column = name | sleeps | features | fee | poor | fair | great

table heading(column: Column) -> ui.TableColumn {
  :name     => ui.TableColumn { title: "House" }
  :sleeps   => ui.TableColumn { title: "Sleeps", width: :fixed(6), align: :right }
  :features => ui.TableColumn { title: "Has", width: :fixed(5) }
  :fee      => ui.TableColumn { title: "Fee", width: :fixed(4), align: :right }
  :poor     => ui.TableColumn { title: "Poor", width: :fixed(10), align: :right }
  :fair     => ui.TableColumn { title: "Fair", width: :fixed(11), align: :right }
  :great    => ui.TableColumn { title: "Great", width: :fixed(11), align: :right }
}

pub fn show(edit state: Game) {
  headings = Column.all.map(column => heading(column))
  selected = ui.table_list("houses", headings, state.listings.size, state.selected, (row, at) => {
    cell(state.listings[row], Column.all[at])
  })

  state.selected = selected
}

fn cell(entry: Listing, column: Column) {
  match column {
    :name => ui.label(entry.house.name)
    :sleeps => ui.label("{entry.house.sleeps}", align: :right)
    :features => ui.label(feature_letters(entry.house.features))
    :fee => ui.label(money(entry.fee), align: :right)
    :poor => outcome_cell(entry, :poor)
    :fair => outcome_cell(entry, :fair)
    :great => outcome_cell(entry, :great)
  }
}

fn feature_letters(features: [Feature]) -> Text {
  Feature.all.map(feature => "{if features.has(feature) { feature.letter } else { '·' }}").join("")
}

fn outcome_cell(entry: Listing, grade: Grade) {
  outcome = entry.odds.outcome(grade)
  percent = "{outcome.percent}%"
  ui.label(
    "{money(outcome.value)} {percent.pad_start(3)}",
    style: grade_style(grade),
    align: :right,
  )
}
