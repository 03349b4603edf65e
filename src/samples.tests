// Listings for tests.
import ./house { House }
import ./listing { Dollars, Listing, Odds, Outcome, Percent }

// Each outcome is a value and its percentage.
pub fn offer(
  fee: Dollars,
  poor: (Dollars, Percent),
  fair: (Dollars, Percent),
  great: (Dollars, Percent),
) -> Listing {
  odds = Odds {
    poor: Outcome { value: poor.0, percent: poor.1 },
    fair: Outcome { value: fair.0, percent: fair.1 },
    great: Outcome { value: great.0, percent: great.1 },
  }

  Listing {
    house: House { name: "Test House", sleeps: 4, features: [], kind: :untried },
    fee,
    odds,
  }
}

// A house that's worth the same however it turns out.
pub fn certain(fee: Dollars, value: Dollars) -> Listing {
  offer(fee, (value, 30), (value, 40), (value, 30))
}
