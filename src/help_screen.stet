// How to play. This is the first screen, and ? brings it back.
import extra/term_ui as ui
import ./look { accent }

const topics: List<(Text, Text)> = [
  (
    "The job",
    "Find each family a house. You score what it's really worth to them, less every fee. You can book only a house you've viewed.",
  ),
  (
    "The odds",
    "Each house is already Poor, Fair or Great. Its listing shows what each would be worth to this family, and how likely it is. The figures already allow for their needs and wishes.",
  ),
  (
    "Stopping",
    "With $800 in hand, a 20% chance of $1,000 adds $40 on average. That's worth a $30 fee, but not a $50 one. The amount in hand at which a viewing just breaks even is the house's cutoff.",
  ),
  (
    "The expert",
    "It searches the same houses at the same fees, highest cutoff first, and never peeks. Par is what it scores on average.",
  ),
  (
    "Judgment",
    "What your moves lost on average, given what you knew. Choosing is trying or booking the wrong house. Stopping is looking on too late, or booking too soon, which gives up later viewings. The season's end says which to work on. Luck is the rest of a score.",
  ),
  (
    "The coach",
    "It's free, and knows only what you do. Once you ask, the family is marked as coached, and your rank says so.",
  ),
]

const keys: List<(Text, Text)> = [
  ("↑ ↓", "choose a house.  v or Enter pays to view it, and b books."),
  ("r d l p s w", "filter for room, dogs, level access, pool, sea view, Wi-Fi."),
  ("u", "hides the houses with no upside over your best so far."),
  ("f c o", "filter for the family's needs, clear, and change the order."),
  ("t", "gives the coach's tip: the unseen house with the highest cutoff."),
  ("a", "opens its advice: the best move, and what yours would lose."),
]

// With fewer rows than this, there's no room for a blank line after each topic.
const rows_for_gaps = 28

pub fn show() {
  ui.with_size((_, rows) => {
    ui.column(height: :fill, gap: Int(rows >= rows_for_gaps), padding: (1, 0), () => {
      for (title, text) in topics { entry(title, text) }
      ui.column(() => for (key, meaning) in keys { entry(key, meaning) })
    })
  })
}

fn entry(title: Str, text: Str) {
  ui.row(() => {
    ui.label(title, style: accent, width: :fixed(13))
    ui.text(text, width: :fill)
  })
}
