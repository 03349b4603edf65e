// The styles and the wording that the screens share.
import extra/tui { Style }
import ./listing { Grade }

pub const plain = Style {}
pub const muted = Style { dim: true }

pub table grade_style(grade: Grade) -> Style {
  :poor  => Style { color: :red }
  :fair  => Style { color: :yellow }
  :great => Style { color: :green }
}

pub fn money(amount: Int) -> Text {
  "{if amount < 0 { "-" } else { "" }}${amount.abs().with_commas()}"
}

expect money(0) == "$0" and money(1250) == "$1,250" and money(-35) == "-$35"
