// The words about a house that the coach and the debrief share.
import ./expert
import ./knowledge { Knowledge }
import ./look { money }

pub const later_viewings = "The rest comes from later viewings."

pub fn name(known: Knowledge, house: Size) -> Text { known.listings[house].house.name }

pub fn fee(known: Knowledge, house: Size) -> Text { money(known.listings[house].fee) }

pub fn cutoff(known: Knowledge, house: Size) -> Text {
  money(expert.cutoff(known.listings[house]).amount().whole_dollars())
}

// Weighs a viewing against its fee, or returns none if there's nothing in hand yet to add to.
pub fn prospect(known: Knowledge, house: Size) -> Text? {
  best = try known.best()
  gain = look.exact_money(expert.gain_cents(known.listings[house].odds, known.value_of(best)))
  "would add {gain} on average, for a {fee(known, house)} fee"
}
