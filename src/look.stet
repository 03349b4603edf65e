// The styles and the wording that the screens share.
import extra/term_ui as ui
import extra/tui { Run, Style }
import ./listing { Grade }

pub const plain = Style {}
pub const strong = Style { bold: true }
pub const muted = Style { dim: true }
pub const accent = Style { color: :cyan, bold: true }
pub const good = Style { color: :green }
pub const bad = Style { color: :red }

pub table grade_style(grade: Grade) -> Style {
  :poor  => bad
  :fair  => Style { color: :yellow }
  :great => good
}

// Shows one row of text in several styles.
pub fn line(take runs: List<Run>) { ui.styled_text(runs, wraps: false) }

pub fn money(amount: Int) -> Text {
  "{if amount < 0 { "-" } else { "" }}${amount.abs().with_commas()}"
}

expect money(0) == "$0" and money(1250) == "$1,250" and money(-35) == "-$35"
