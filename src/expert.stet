// The expert. It follows Weitzman's rule for "Pandora's box" (1979), which no other way of
// searching beats on average: view houses in order of their cutoffs, highest first, and stop as
// soon as no viewing is expected to gain more than its fee.
part proofs/expert

import ./amount { Amount }
import ./knowledge { Knowledge }
import ./listing { Dollars, Listing, Odds, Outcome, Percent }
import ./search { Search }

// Each case holds a position in the catalog.
pub type Move = view(Size) | book(Size)

// Returns how much a viewing is expected to add to the best value so far, before its fee.
pub fn gain_cents(odds: Odds, best: Dollars) -> Int {
  excess_cents(odds.poor, best) + excess_cents(odds.fair, best) + excess_cents(odds.great, best)
}

fn excess_cents(outcome: Outcome, best: Dollars) -> Int {
  max(outcome.value - best, 0) * outcome.percent
}

// An amount of `cents / percent` dollars. It's kept as a fraction so that comparisons are exact.
pub data Cutoff { cents: Int, percent: Percent }

pub fn Cutoff.amount(self) -> Amount { Amount(@cents, @percent) }

pub fn Cutoff.is_above(self, other: Cutoff) -> Bool {
  @cents * other.percent > other.cents * @percent
}

// Returns the best value so far at which viewing this house would just break even. A viewing pays
// for itself below that. Only the outcomes above the cutoff count toward it, so this solves for
// each number of them, and the true answer is the highest.
pub fn cutoff(entry: Listing) -> Cutoff {
  claim surplus(entry, result) == 0
  claim every best: Dollars {
    pays_off(entry, best) == (best * result.percent < result.cents)
  }

  Odds { poor, fair, great } = entry.odds
  one = Cutoff { cents: great.value * great.percent - 100 * entry.fee, percent: great.percent }
  two = Cutoff { cents: one.cents + fair.value * fair.percent, percent: 100 - poor.percent }
  three = Cutoff { cents: two.cents + poor.value * poor.percent, percent: 100 }
  higher = if two.is_above(one) { two } else { one }
  highest = if three.is_above(higher) { three } else { higher }
  proof amounts_are_ordered(three, higher, one)
  proof amounts_are_ordered(three, higher, two)
  proof highest_breaks_even(entry, one, two, three, highest)
  highest
}

// What a viewing is expected to add, less its fee, with that amount in hand. It's in cents, times
// the amount's denominator.
spec fn surplus(entry: Listing, in_hand: Cutoff) -> Int {
  Odds { poor, fair, great } = entry.odds
  Cutoff { cents, percent } = in_hand
  poor.percent * max(poor.value * percent - cents, 0)
    + fair.percent * max(fair.value * percent - cents, 0)
    + great.percent * max(great.value * percent - cents, 0)
    - 100 * entry.fee * percent
}

// This has the sign of the difference between the two amounts.
spec fn lead(one: Cutoff, other: Cutoff) -> Int {
  one.cents * other.percent - other.cents * one.percent
}

// Returns the unseen house with the highest cutoff, whether or not it's worth its fee.
pub fn next_in_line(known: Knowledge) -> Size? {
  claim if result is none {
    every house in 0..known.listings.size { known.has_viewed(house) }
  }

  // In a tie, it's the earlier house.
  claim if result is some(house) {
    house < known.listings.size
      and not known.has_viewed(house)
      and every other in 0..known.listings.size {
        if other != house and not known.has_viewed(other) {
          comes_first(known.listings, house, other)
        }
      }
  }

  var choice: Size? = none
  for house in 0..known.listings.size {
    invariant if choice is none {
      every passed in 0..house { known.has_viewed(passed) }
    }

    invariant if choice is some(leader) {
      leader < house and not known.has_viewed(leader) and every passed in 0..house {
        if passed != leader and not known.has_viewed(passed) {
          comes_first(known.listings, leader, passed)
        }
      }
    }

    if known.has_viewed(house) { continue }
    if choice is some(leader)
        and not cutoff(known.listings[house]).is_above(cutoff(known.listings[leader])) {
      continue
    }

    proof if choice is some(leader) { overtakes(known.listings, house, leader) }
    choice = house
  }

  choice
}

// The first viewing is always worth its fee, since a house can't be booked unseen.
fn is_worth_viewing(known: Knowledge, house: Size) -> Bool {
  best = known.best() else return true
  entry = known.listings[house]
  gain_cents(entry.odds, known.value_of(best)) > 100 * entry.fee
}

pub fn advise(known: Knowledge) -> Move {
  require not known.listings.is_empty()

  // It books the best house that it has seen, and only when no viewing is worth its fee.
  claim if result is :book(house) {
    known.best() is some(best) and best.house == house and every other in 0..known.listings.size {
      known.has_viewed(other) or not pays_off(known.listings[other], known.value_of(best))
    }
  }

  // After the first, it never pays for a viewing that's expected to lose money.
  claim if result is :view(house) {
    house < known.listings.size
      and not known.has_viewed(house)
      and if known.best() is some(best) { pays_off(known.listings[house], known.value_of(best)) }
  }

  // **Highest cutoff first,** and the earlier house in a tie.
  claim if result is :view(house) {
    every other in 0..known.listings.size {
      if other != house and not known.has_viewed(other) {
        comes_first(known.listings, house, other)
      }
    }
  }

  if next_in_line(known) is some(house) {
    proof if known.best() is some(best) {
      first_is_worthwhile(known.listings, house, known.value_of(best))
    }

    if is_worth_viewing(known, house) { return :view(house) }
  }

  :book((known.best() else panic("with nothing viewed, every house is worth viewing")).house)
}

// Viewing the house and keeping the better of it and `best` beats `best`, on average, after the
// fee.
spec fn pays_off(entry: Listing, best: Int) -> Bool {
  Odds { poor, fair, great } = entry.odds
  poor.percent * max(poor.value, best)
      + fair.percent * max(fair.value, best)
      + great.percent * max(great.value, best)
      - 100 * entry.fee
    > 100 * best
}

spec fn comes_first(listings: [Listing], one: Size, other: Size) -> Bool {
  opaque
  ahead = lead(cutoff(listings[one]), cutoff(listings[other]))
  ahead > 0 or (ahead == 0 and one < other)
}

// Returns the expert's own search of the same houses, from the start.
pub fn play(same_houses: Search) -> Search {
  require not same_houses.known.listings.is_empty()

  claim result.has_same_houses(same_houses)

  // **No peeking.** Each move is the advice for the listings and the viewings that it had paid for
  // by then. `advise` is given nothing else.
  claim every at, viewing in result.known.viewings {
    advise(result.known.after(at)) == :view(viewing.house)
  }

  claim result.booked is some(chosen) and advise(result.known) == :book(chosen.house)

  var own = same_houses.restarted()
  loop {
    match advise(own.known) {
      :view(house) => own.view(house)
      :book(house) => {
        own.book(house)
        return own
      }
    }
  }
}
