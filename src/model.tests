// A slow and obvious best player, which tries every way that a search could go, and a planner for
// catalogs that are too large for that. They share no code with the expert or the review.
import ./listing { Listing }

// Returns the best expected result from here on: the value booked, less the fees still to be paid.
pub fn best_play(unseen: [Listing], best: Int?) -> F64 {
  var highest = if best is some(value) { F64(value) } else { -F64.infinity() }
  for at in 0..unseen.size { highest = max(highest, after_viewing(unseen, at, best)) }
  highest
}

// The same, if the next move has to be a viewing of that house.
pub fn after_viewing(unseen: [Listing], at: Size, best: Int?) -> F64 {
  var rest = copy unseen
  entry = rest.remove(at)
  var expected = -F64(entry.fee)
  for outcome in [entry.odds.poor, entry.odds.fair, entry.odds.great] {
    kept = max(best else outcome.value, outcome.value)
    expected += F64(outcome.percent) / 100.0 * best_play(rest, kept)
  }

  expected
}

fn is_worth_fee(entry: Listing, in_hand: F64) -> Bool {
  var gain = 0.0
  for outcome in [entry.odds.poor, entry.odds.fair, entry.odds.great] {
    gain += F64(outcome.percent) / 100.0 * max(F64(outcome.value) - in_hand, 0.0)
  }

  gain > F64(entry.fee)
}

// Finds by bisection the most in hand with which a house is worth viewing.
fn break_even(entry: Listing) -> F64 {
  var low = -20_000.0, high = 20_000.0
  for _ in 0..50 {
    middle = (low + high) / 2.0
    if is_worth_fee(entry, middle) { low = middle } else { high = middle }
  }

  low
}

// Returns the houses in the order that the planner views them.
pub fn plan(unseen: [Listing]) -> List<Listing> {
  unseen.map(entry => (break_even(entry), entry)).sorted_by(each => -each.0).map(each => each.1)
}

// Returns the expected result of viewing `order[0]`, and then the next for as long as that's worth
// its fee. It follows the chance of each amount in hand from one house to the next.
pub fn follow(order: [Listing], best: Int?) -> F64 {
  var searching = Map.of_pairs([(best else 0, 1.0)]), expected = 0.0
  for turn, entry in order {
    var next = Map<Int, F64>()
    for in_hand, chance in searching {
      if turn > 0 and not is_worth_fee(entry, F64(in_hand)) {
        expected += chance * F64(in_hand)
        continue
      }

      expected -= chance * F64(entry.fee)
      for outcome in [entry.odds.poor, entry.odds.fair, entry.odds.great] {
        next.get_or_insert(max(in_hand, outcome.value), 0.0) += chance * F64(outcome.percent)
          / 100.0
      }
    }

    searching = next
  }

  for in_hand, chance in searching { expected += chance * F64(in_hand) }
  expected
}
