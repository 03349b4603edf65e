// The styles and the wording that the screens share.
import extra/term_ui as ui
import extra/tui { Run, Style }
import ./listing { Grade }

pub const plain = Style {}
pub const strong = Style { bold: true }
pub const muted = Style { dim: true }

pub table grade_style(grade: Grade) -> Style {
  :poor  => Style { color: :red }
  :fair  => Style { color: :yellow }
  :great => Style { color: :green }
}

// Shows one row of text in several styles.
pub fn line(take runs: List<Run>) { ui.styled_text(runs, wraps: false) }

pub fn money(amount: Int) -> Text {
  "{if amount < 0 { "-" } else { "" }}${amount.abs().with_commas()}"
}

expect money(0) == "$0" and money(1250) == "$1,250" and money(-35) == "-$35"
