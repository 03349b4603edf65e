// Listings for tests.
import random
import ./house { House }
import ./listing { Dollars, Listing, Odds, Outcome, Percent }

// Each outcome is a value and its percentage.
pub fn offer(
  fee: Dollars,
  poor: (Dollars, Percent),
  fair: (Dollars, Percent),
  great: (Dollars, Percent),
) -> Listing {
  odds = Odds {
    poor: Outcome { value: poor.0, percent: poor.1 },
    fair: Outcome { value: fair.0, percent: fair.1 },
    great: Outcome { value: great.0, percent: great.1 },
  }

  Listing {
    house: House { name: "Test House", sleeps: 4, features: [], kind: :untried },
    fee,
    odds,
  }
}

// A house that's worth the same however it turns out.
pub fn certain(fee: Dollars, value: Dollars) -> Listing {
  offer(fee, (value, 30), (value, 40), (value, 30))
}

// One to five houses, with round numbers so that ties are common.
pub fn small_catalog(seed: u64) -> List<Listing> {
  var rng = random.new(seed), listings = List<Listing>()
  for _ in 0..rng.between(1, 5) {
    values = List.filled_by(3, _ => 100 * rng.between(0, 12)).sorted()
    poor = 10 * rng.between(1, 5)
    great = 10 * rng.between(1, 4)
    fee = 10 * rng.between(0, 12)
    listings.push(
      offer(fee, (values[0], poor), (values[1], 100 - poor - great), (values[2], great))
    )
  }

  listings
}
