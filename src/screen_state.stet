// What the screens remember from one key to the next. A Game and a Round each keep theirs in a
// field called `screen`, apart from the rules' fields.

// What covers the current screen.
pub data GameScreen {
  // The help is shown in its place.
  shows_help: Bool = false,
  // The question that q asks is open over it.
  asks_to_quit: Bool = false,
}

// The highlights, which start afresh for each family.
pub data RoundScreen {
  // The highlighted house, by its position in the catalog, or none for the top of the shortlist.
  selected: Size? = none,
  // The highlighted row of the list of houses to book, if that's open.
  booking_row: Size? = none,
  debrief_rows: DebriefRows = DebriefRows {},
}

// The step that's highlighted in each of the two searches, and which of them is explained.
pub data DebriefRows { player: Size = 0, expert: Size = 0, is_on_expert: Bool = false }
