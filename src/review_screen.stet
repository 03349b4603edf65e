// The screen that sets the player's search beside the expert's.
import extra/term_ui as ui
import extra/tui { Style }
import ./debrief_words
import ./family { Family }
import ./look { accent, bad, good, grade_style, money, muted, plain, signed_money, strong }
import ./review { Ledger, Review, Step }
import ./round { Debrief, DebriefRows }

const step_columns = [
  ui.TableColumn { title: "House" },
  ui.TableColumn { title: "Fee", width: :fixed(4), align: :right },
  ui.TableColumn { title: "Found", width: :fixed(6), align: :right },
  ui.TableColumn { title: "Move", width: :fixed(7), align: :right },
]

pub fn show(guests: Family, debrief: Debrief, is_coached: Bool, edit rows: DebriefRows) {
  ledger = debrief.player.ledger
  ui.row(padding: (1, 0), () => {
    ui.label(debrief_words.verdict(ledger.loss, ledger.luck()), style: accent, width: :fill)
    ui.label("The {guests.name} have their keys.")
  })

  ui.row(() => {
    rows.player = steps("player", "Your search", debrief.player, rows.player)
    rows.expert = steps("expert", "The expert's search", debrief.expert, rows.expert)
  })

  if ui.is_pressed(:left, help: "your moves") { ui.focus("player") }
  if ui.is_pressed(:right, help: "the expert's") { ui.focus("expert") }

  // The lists forget the focus whenever they aren't drawn, and neither has it under a dialog.
  ui.autofocus(if rows.is_on_expert { "expert" } else { "player" })
  if ui.has_focus("player") { rows.is_on_expert = false }
  if ui.has_focus("expert") { rows.is_on_expert = true }

  ui.column(
    height: :fixed(4),
    padding: (2, 0),
    () => ui.text(
      if rows.is_on_expert {
        debrief_words.explain(debrief.expert, rows.expert)
      } else {
        debrief_words.explain(debrief.player, rows.player)
      }
    ),
  )

  ledger_heading()
  ledger_line("You", ledger, is_coached)
  ledger_line("The expert", debrief.expert.ledger)
}

// Returns the row that's highlighted.
fn steps(name: Str, title: Str, reviewed: Review, selected: Size) -> Size {
  var moved_to = selected
  ui.panel(title, width: :fill, () => {
    moved_to = ui.table_list(name, step_columns, reviewed.steps.size, selected, (row, column) => {
      step_cell(reviewed, reviewed.steps[row], column)
    })
  })

  moved_to
}

fn step_cell(reviewed: Review, step: Step, column: Size) {
  (house, is_booking) = match step.move {
    :view(at) => (at, false)
    :book(at) => (at, true)
  }

  entry = reviewed.known.listings[house]
  viewing = reviewed.known.viewing_of(house) else panic("each step's house has been viewed")
  match column {
    0 => ui.label(entry.house.name, style: if is_booking { strong } else { plain })
    1 if is_booking => ui.label("book", style: strong)
    1 => ui.label(money(entry.fee), align: :right)
    2 => ui.label(
      money(reviewed.known.value_of(viewing)),
      style: grade_style(viewing.grade),
      align: :right,
    )
    _ if step.loss == 0 => ui.label("sound", style: good, align: :right)
    else => ui.label(money(-step.loss), style: bad, align: :right)
  }
}

pub fn ledger_heading() {
  ui.row(padding: (2, 0), () => {
    ui.label("", width: :fixed(name_width))
    for title in ["Par", "Choosing", "Stopping", "Luck", "Score"] { figure(title, muted) }
  })
}

pub fn ledger_line(name: Str, ledger: Ledger, is_coached: Bool = false) {
  ui.row(padding: (2, 0), () => {
    ui.label(name, width: :fixed(name_width))
    figure(money(ledger.par), plain)
    for loss in [ledger.choosing(), ledger.stopping()] {
      figure(money(-loss), if loss == 0 { good } else { bad })
    }

    figure(signed_money(ledger.luck()), if ledger.luck() >= 0 { good } else { bad })
    figure(money(ledger.score), strong)
    ui.spacer()
    if is_coached { look.coached_mark() }
  })
}

const name_width = 16

fn figure(text: Str, style: Style) {
  ui.label(text, style: style, align: :right, width: :fixed(10))
}
