// Makes up a catalog of houses, with the odds that each has for one family.
import random { Rng }
import ./family { Family }
import ./house { Feature, House, Kind }
import ./listing { Dollars, Listing, Odds, Outcome }

const size = 40

// At least this many houses meet all of the family's needs.
const suitable_houses = 6

const first_words: List<Text> = [
  "Gull", "Bramble", "Lantern", "Heron", "Pebble", "Willow", "Anchor", "Clover", "Juniper", "Otter",
  "Saltwind", "Foxglove", "Kestrel", "Maple", "Tern", "Thistle", "Harbor", "Larch", "Puffin", "Ivy",
  "Dune", "Orchard", "Plover", "Quince", "Rowan", "Samphire", "Teasel", "Vesper", "Wren", "Yarrow",
  "Alder", "Beacon", "Curlew", "Damson", "Ember", "Fennel", "Gorse", "Hazel", "Kelp", "Linnet",
  "Marram", "Nettle", "Oyster", "Poppy", "Raven", "Sorrel", "Tansy", "Whelk",
]

const second_words: List<Text> = [
  "Cottage", "House", "Lodge", "Barn", "Cabin", "Villa", "Loft", "Mill", "End", "Rest", "Nook",
]

// The typical odds of each kind of house. `poor`, `fair` and `great` are percentages of what the
// house would be worth with no surprises. Great is rare and Fair is tempting on purpose: otherwise
// looking until a house is great is nearly the best play, and there's nothing to decide.
data Shape { poor: Int, fair: Int, great: Int, poor_odds: Int, great_odds: Int }

table shape(kind: Kind) -> Shape {
  :managed   => Shape { poor: 90, fair: 105, great: 120, poor_odds: 25, great_odds: 15 }
  :glossy    => Shape { poor: 45, fair: 115, great: 135, poor_odds: 35, great_odds: 15 }
  :untried   => Shape { poor: 55, fair: 105, great: 150, poor_odds: 35, great_odds: 15 }
  :divisive  => Shape { poor: 35, fair: 95, great: 135, poor_odds: 55, great_odds: 25 }
  :quirky    => Shape { poor: 50, fair: 110, great: 165, poor_odds: 50, great_odds: 10 }
  :renovated => Shape { poor: 25, fair: 120, great: 150, poor_odds: 50, great_odds: 10 }
  :long_shot => Shape { poor: 30, fair: 90, great: 200, poor_odds: 60, great_odds: 10 }
}

// Fees are in steps of five dollars.
pub table Week | title: Str    | lowest_fee: Int | highest_fee: Int {
  quiet        | "low season"  | 10              | 70
  usual        | "mid season"  | 15              | 100
  peak         | "high season" | 30              | 130
}

pub fn generate(guests: Family, week: Week, edit rng: Rng) -> List<Listing> {
  claim every entry in result { week.lowest_fee <= entry.fee <= week.highest_fee }
  claim result.size == 40 and result.count(entry => guests.missed_needs(entry.house) == 0) >= 6

  var listings = List<Listing>()
  for at, word in rng.sample(first_words, size) {
    invariant listings.count(entry => guests.missed_needs(entry.house) == 0)
      >= min(at, suitable_houses)

    var house = make_house(word, edit rng)
    while at < suitable_houses and guests.missed_needs(house) > 0 {
      house = make_house(word, edit rng)
    }

    worth = guests.worth_of(house, rng.between(650, 750))
    odds = make_odds(house.kind, worth, edit rng)
    fee = 5 * rng.between(week.lowest_fee / 5, week.highest_fee / 5)
    listings.push(Listing { house, fee, odds })
  }

  listings.sorted_by(entry => entry.house.name[..])
}

fn make_house(first_word: Str, edit rng: Rng) -> House {
  House {
    name: "{first_word} {second_words[rng.below(second_words.size)]}",
    sleeps: rng.between(2, 9),
    features: Feature.all.filter(_ => rng.below(2) == 0),
    kind: Kind.all[rng.below(Kind.all.size)],
  }
}

// Values are in tens and odds in fives, so that a player can weigh them without a calculator.
fn make_odds(kind: Kind, worth: Int, edit rng: Rng) -> Odds {
  typical = shape(kind)
  poor_odds = typical.poor_odds + 5 * rng.between(-1, 1)
  great_odds = typical.great_odds + 5 * rng.between(-1, 1)
  Odds {
    poor: Outcome { value: share(worth, typical.poor), percent: poor_odds },
    fair: Outcome { value: share(worth, typical.fair), percent: 100 - poor_odds - great_odds },
    great: Outcome { value: share(worth, typical.great), percent: great_odds },
  }
}

// Returns that percentage of an amount, rounded down to tens.
fn share(amount: Int, percent: Int) -> Dollars { amount * percent / 1000 * 10 }
