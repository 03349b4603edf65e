// The table of par, judgment, luck and score, which the debrief and the season's screen share.
import extra/term_ui as ui
import extra/tui { Style }
import ./look { bad, good, money, muted, plain, signed_money, strong }
import ./review { Ledger }

const name_width = 16

pub fn heading() {
  ui.row(padding: (2, 0), () => {
    ui.label("", width: :fixed(name_width))
    for title in ["Par", "Choosing", "Stopping", "Luck", "Score"] { figure(title, muted) }
  })
}

pub fn line(name: Str, ledger: Ledger, is_coached: Bool = false) {
  ui.row(padding: (2, 0), () => {
    ui.label(name, width: :fixed(name_width))
    figure(money(ledger.par), plain)
    for loss in [ledger.choosing(), ledger.stopping()] {
      figure(money(-loss), if loss == 0 { good } else { bad })
    }

    figure(signed_money(ledger.luck()), if ledger.luck() >= 0 { good } else { bad })
    figure(money(ledger.score), strong)
    ui.spacer()
    if is_coached { look.coached_mark() }
  })
}

fn figure(text: Str, style: Style) {
  ui.label(text, style: style, align: :right, width: :fixed(10))
}
