// The styles and the wording that the screens share.
import extra/term_ui as ui
import extra/tui { Run, Style }
import ./listing { Grade }

pub const plain = Style {}
pub const strong = Style { bold: true }
pub const muted = Style { dim: true }
pub const accent = Style { color: :cyan, bold: true }
pub const banner = Style { color: :cyan, reverse: true }
pub const good = Style { color: :green }
pub const bad = Style { color: :red }

pub table grade_style(grade: Grade) -> Style {
  :poor  => bad
  :fair  => Style { color: :yellow }
  :great => good
}

// Shows one row of text in several styles.
pub fn line(take runs: List<Run>) { ui.styled_text(runs, wraps: false) }

// Marks work that the coach had a hand in.
pub fn coached_mark() {
  ui.label("coached", style: Style { color: :magenta, bold: true })
}

pub fn money(amount: Int) -> Text {
  "{if amount < 0 { "-" } else { "" }}${amount.abs().with_commas()}"
}

pub fn signed_money(amount: Int) -> Text { "{if amount > 0 { "+" } else { "" }}{money(amount)}" }

// Shows the cents only if there are any.
pub fn exact_money(cents: Size) -> Text {
  if cents % 100 == 0 {
    money(cents / 100)
  } else {
    "{money(cents / 100)}.{(cents % 100).zero_pad(2)}"
  }
}

expect signed_money(5) == "+$5" and signed_money(0) == "$0" and signed_money(-5) == "-$5"
expect exact_money(1500) == "$15" and exact_money(1505) == "$15.05"
expect money(0) == "$0" and money(1250) == "$1,250" and money(-35) == "-$35"
