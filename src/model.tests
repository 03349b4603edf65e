// A slow and obvious best player, which tries every way that a search could go. It shares no code
// with the expert or the review.
import ./listing { Listing }

// Returns the best expected result from here on: the value booked, less the fees still to be paid.
pub fn best_play(unseen: [Listing], best: Int?) -> F64 {
  var highest = if best is some(value) { F64(value) } else { -F64.infinity() }
  for at in 0..unseen.size { highest = max(highest, after_viewing(unseen, at, best)) }
  highest
}

// The same, if the next move has to be a viewing of that house.
pub fn after_viewing(unseen: [Listing], at: Size, best: Int?) -> F64 {
  var rest = copy unseen
  entry = rest.remove(at)
  var expected = -F64(entry.fee)
  for outcome in [entry.odds.poor, entry.odds.fair, entry.odds.great] {
    kept = max(best else outcome.value, outcome.value)
    expected += F64(outcome.percent) / 100.0 * best_play(rest, kept)
  }

  expected
}
