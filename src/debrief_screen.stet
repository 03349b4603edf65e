// The debrief, which sets the player's search beside the expert's.
import extra/term_ui as ui
import ./debrief_words
import ./family { Family }
import ./ledger_table
import ./look { accent, bad, good, grade_style, money, plain, strong }
import ./review { Review, Step }
import ./round { Debrief }
import ./screen_state { DebriefRows }

type Column = house | fee | found | move

table heading(column: Column) -> ui.TableColumn {
  :house => ui.TableColumn { title: "House" }
  :fee   => ui.TableColumn { title: "Fee", width: :fixed(4), align: :right }
  :found => ui.TableColumn { title: "Found", width: :fixed(6), align: :right }
  :move  => ui.TableColumn { title: "Move", width: :fixed(7), align: :right }
}

const headings = Column.all.map(column => heading(column))

pub fn show(guests: Family, debrief: Debrief, is_coached: Bool, edit rows: DebriefRows) {
  ledger = debrief.player.ledger
  ui.row(padding: (1, 0), () => {
    ui.label(debrief_words.verdict(ledger.loss, ledger.luck()), style: accent, width: :fill)
    ui.label("The {guests.name} have their keys.")
  })

  ui.row(() => {
    rows.player = steps("player", "Your search", debrief.player, rows.player)
    rows.expert = steps("expert", "The expert's search", debrief.expert, rows.expert)
  })

  if ui.is_pressed(:left, help: "your moves") { ui.focus("player") }
  if ui.is_pressed(:right, help: "the expert's") { ui.focus("expert") }

  // The lists forget the focus whenever they aren't drawn, and neither has it under a dialog.
  ui.autofocus(if rows.is_on_expert { "expert" } else { "player" })
  if ui.has_focus("player") { rows.is_on_expert = false }
  if ui.has_focus("expert") { rows.is_on_expert = true }

  ui.column(
    height: :fixed(4),
    padding: (2, 0),
    () => ui.text(
      if rows.is_on_expert {
        debrief_words.explain(debrief.expert, rows.expert)
      } else {
        debrief_words.explain(debrief.player, rows.player)
      }
    ),
  )

  ledger_table.heading()
  ledger_table.line("You", ledger, is_coached)
  ledger_table.line("The expert", debrief.expert.ledger)
}

// Returns the row that's highlighted.
fn steps(name: Str, title: Str, reviewed: Review, selected: Size) -> Size {
  var moved_to = selected
  ui.panel(title, width: :fill, () => {
    moved_to = ui.table_list(name, headings, reviewed.steps.size, selected, (row, column) => {
      step_cell(reviewed, reviewed.steps[row], Column.all[column])
    })
  })

  moved_to
}

fn step_cell(reviewed: Review, step: Step, column: Column) {
  (house, is_booking) = match step.move {
    :view(at) => (at, false)
    :book(at) => (at, true)
  }

  entry = reviewed.known.listings[house]
  viewing = reviewed.known.viewing_of(house) else panic("each step's house has been viewed")
  match column {
    :house => ui.label(entry.house.name, style: if is_booking { strong } else { plain })
    :fee if is_booking => ui.label("book", style: strong)
    :fee => ui.label(money(entry.fee), align: :right)
    :found => ui.label(
      money(reviewed.known.value_of(viewing)),
      style: grade_style(viewing.grade),
      align: :right,
    )
    :move if step.loss == 0 => ui.label("sound", style: good, align: :right)
    :move => ui.label(money(-step.loss), style: bad, align: :right)
  }
}
