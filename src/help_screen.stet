// How to play. This is the first screen, and ? brings it back.
import extra/term_ui as ui
import ./look { accent }

const topics: List<(Text, Text)> = [
  (
    "The job",
    "Find each family a house. You score what the house is really worth to them, less every viewing fee. You can book only a house that you've viewed.",
  ),
  (
    "The odds",
    "Each house is already Poor, Fair or Great. Its listing shows what each would be worth to this family, and how likely it is. The figures already allow for their needs and wishes.",
  ),
  (
    "Stopping",
    "With $800 in hand, a 20% chance of $1,000 adds $40 on average. That's worth a $30 fee, but not a $50 one. The amount in hand at which a viewing just breaks even is the house's cutoff.",
  ),
  (
    "The expert",
    "It searches the same houses at the same fees, highest cutoff first, and never peeks. Par is what it scores on average. Judgment is what your choices lost on average, given what you knew. The rest is luck.",
  ),
]

const keys: List<(Text, Text)> = [
  ("↑ ↓", "choose a house.  v or Enter pays to view it, and b books."),
  ("r d l p s w", "filter for room, dogs, level access, pool, sea view, Wi-Fi."),
  ("u", "hides the houses with no upside over your best so far."),
  ("f c o", "filter for the family's needs, clear, and change the order."),
]

pub fn show() {
  ui.column(height: :fill, gap: 1, padding: (1, 0), () => {
    for (title, text) in topics { entry(title, text) }
    ui.column(() => for (key, meaning) in keys { entry(key, meaning) })
  })
}

fn entry(title: Str, text: Str) {
  ui.row(() => {
    ui.label(title, style: accent, width: :fixed(13))
    ui.text(text, width: :fill)
  })
}
