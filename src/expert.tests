import random
import ./knowledge { Viewing }
import ./listing { Grade }
import ./model
import ./samples { certain, offer, small_catalog }

const steady = offer(20, (650, 20), (700, 60), (750, 20))
const long_shot = offer(40, (100, 60), (400, 20), (1500, 20))

fn Cutoff.dollars(self) -> F64 { F64(@cents) / F64(@percent) }

test "a cutoff is where a viewing breaks even" {
  expect cutoff(long_shot).dollars() == 1300.0  // 20% of $200 is the $40 fee
  expect cutoff(steady).dollars() == 687.5      // 60% of $12.50 and 20% of $62.50 make $20
  expect cutoff(certain(80, 50)).dollars() == -30.0
}

test "the expert tries a long shot before a house with a better average" {
  var known = Knowledge.new([steady, long_shot])
  expect advise(known) == :view(1)
  (grade, expected) = each((Grade.great, Move.book(1)), (:fair, :view(0)))
  known.learn(Viewing { house: 1, grade })
  expect advise(known) == expected
}

test "the expert takes the earlier house when cutoffs tie, even if their odds differ" {
  sure = certain(20, 1320)
  expect cutoff(sure).dollars() == cutoff(long_shot).dollars()
  (first, second) = each((sure, long_shot), (long_shot, sure), (long_shot, long_shot))
  var known = Knowledge.new([steady, first, second])
  expect advise(known) == :view(1)
  known.learn(Viewing { house: 0, grade: :fair })
  expect advise(known) == :view(1)
}

test "a house is next in line even if it isn't worth its fee, until every house is viewed" {
  var known = Knowledge.new([steady, long_shot, certain(0, 2000), long_shot])
  for house in [2, 1, 3, 0] {
    expect next_in_line(known) == house
    known.learn(Viewing { house, grade: :fair })
    expect advise(known) == :book(2)
  }

  expect next_in_line(known) is none
}

test "the expert stops when a viewing would only break even" {
  (in_hand, expected) = each((1299, Move.view(1)), (1300, :book(0)))
  var known = Knowledge.new([certain(0, in_hand), long_shot])
  known.learn(Viewing { house: 0, grade: :fair })
  expect advise(known) == expected
}

test "the expert houses the family even if every fee is more than the house is worth" {
  var rng = random.new(1)
  expect play(Search.new([certain(90, 50), certain(80, 50)], edit rng)).score() == -30
}

// Follows the advice through every way that the houses could turn out.
fn expected_score(known: Knowledge) -> F64 {
  match advise(known) {
    :book(house) => F64(known.value_of(known.viewing_of(house) else panic("unseen")) - known.fees())
    :view(house) => {
      var expected = 0.0
      for grade in Grade.all {
        var next = copy known
        next.learn(Viewing { house, grade })
        chance = F64(known.listings[house].odds.outcome(grade).percent) / 100.0
        expected += chance * expected_score(next)
      }

      expected
    }
  }
}

fn expect_unbeaten(listings: [Listing]) {
  expect (expected_score(Knowledge.new(listings)) - model.best_play(listings, none)).abs() < 1e-6
}

test "no way of searching beats the expert on average" (seed: u64) {
  expect_unbeaten(small_catalog(seed))
}

test "no way of searching extreme listings beats the expert" (
  first: Listing,
  others: List<Listing>,
) {
  expect_unbeaten([first] + others.first_items(3))
}

test "what the player viewed makes no difference to the expert" (seed: u64) {
  var rng = random.new(seed)
  var players = Search.new(small_catalog(seed), edit rng)
  before = play(players)
  for house in 0..players.known.listings.size { players.view(house) }
  players.book(0)
  expect play(players).known == before.known and play(players).booked == before.booked
}

test "the expert plays the same in two worlds until a viewing tells them apart" (seed: u64) {
  var rng = random.new(seed)
  one = play(Search.new(small_catalog(seed), edit rng))
  other = play(Search.new(small_catalog(seed), edit rng))
  for at, viewing in one.known.viewings {
    expect other.known.viewings[at].house == viewing.house
    if other.known.viewings[at].grade != viewing.grade { return }
  }

  expect other.known == one.known and other.booked == one.booked
}
