// The expert. It follows Weitzman's rule for "Pandora's box" (1979), which no other way of
// searching beats on average: view houses in order of their cutoffs, highest first, and stop as
// soon as no viewing is expected to gain more than its fee.
import ./knowledge { Knowledge }
import ./listing { Dollars, Listing, Odds, Outcome }
import ./search { Search }

// Each case holds a position in the catalog.
pub type Move = view(Size) | book(Size)

// Returns how much a viewing is expected to add to the best value so far, before its fee.
pub fn gain_cents(odds: Odds, best: Dollars) -> Int {
  excess_cents(odds.poor, best) + excess_cents(odds.fair, best) + excess_cents(odds.great, best)
}

fn excess_cents(outcome: Outcome, best: Dollars) -> Int {
  max(outcome.value - best, 0) * outcome.percent
}

// Returns the best value so far at which viewing this house would just break even. A viewing pays
// for itself below that. Only the outcomes above the cutoff count toward it, so this solves for
// each number of them, and the true answer is the highest.
pub fn cutoff(entry: Listing) -> F64 {
  var cents = -100 * entry.fee, percent = 0, highest = -F64.infinity()
  for outcome in [entry.odds.great, entry.odds.fair, entry.odds.poor] {
    cents += outcome.value * outcome.percent
    percent += outcome.percent
    highest = max(highest, F64(cents) / F64(percent))
  }

  highest
}

// The first viewing is always worth its fee, since a house can't be booked unseen.
fn is_worth_viewing(known: Knowledge, house: Size) -> Bool {
  if known.has_viewed(house) { return false }
  best = known.best() else return true
  entry = known.listings[house]
  gain_cents(entry.odds, known.value_of(best)) > 100 * entry.fee
}

pub fn advise(known: Knowledge) -> Move {
  require not known.listings.is_empty()

  // It books the best house that it has seen, and only when no viewing is worth its fee.
  claim if result is :book(house) {
    known.best() is some(best) and best.house == house and every other in 0..known.listings.size {
      known.has_viewed(other) or not pays_off(known.listings[other], known.value_of(best))
    }
  }

  // After the first, it never pays for a viewing that's expected to lose money.
  claim if result is :view(house) {
    house < known.listings.size
      and not known.has_viewed(house)
      and if known.best() is some(best) { pays_off(known.listings[house], known.value_of(best)) }
  }

  var choice: Size? = none
  for house in 0..known.listings.size {
    invariant if choice is none {
      every passed in 0..house { not is_worth_viewing(known, passed) }
    }

    if is_worth_viewing(known, house) {
      if choice is some(leader)
          and cutoff(known.listings[leader]) >= cutoff(known.listings[house]) {
        continue
      }

      choice = house
    }
  }

  if choice is some(house) { return :view(house) }
  :book((known.best() else panic("with nothing viewed, every house is worth viewing")).house)
}

// Viewing the house and keeping the better of it and `best` beats `best`, on average, after the
// fee.
spec fn pays_off(entry: Listing, best: Int) -> Bool {
  Odds { poor, fair, great } = entry.odds
  poor.percent * max(poor.value, best)
      + fair.percent * max(fair.value, best)
      + great.percent * max(great.value, best)
      - 100 * entry.fee
    > 100 * best
}

// Returns the expert's own search of the same houses, from the start.
pub fn play(same_houses: Search) -> Search {
  require not same_houses.known.listings.is_empty()

  claim result.has_same_houses(same_houses)

  // **No peeking.** Each move is the advice for the listings and the viewings that it had paid for
  // by then. `advise` is given nothing else.
  claim every at, viewing in result.known.viewings {
    advise(result.known.after(at)) == :view(viewing.house)
  }

  claim result.booked is some(chosen) and advise(result.known) == :book(chosen.house)

  var own = same_houses.restarted()
  loop {
    match advise(own.known) {
      :view(house) => own.view(house)
      :book(house) => {
        own.book(house)
        return own
      }
    }
  }
}
