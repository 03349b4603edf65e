import random
import ./catalog { Week }
import ./family
import ./listing { Listing }
import ./model
import ./samples { certain, offer, small_catalog }

const long_shot = offer(40, (100, 60), (400, 20), (1500, 20))

fn review_of(listings: [Listing], viewed: [Size], booked: Size, seed: u64 = 1) -> Review {
  var rng = random.new(seed)
  var search = Search.new(listings, edit rng)
  for house in viewed { search.view(house) }
  search.book(booked)
  Review.of(search) else panic("it wasn't booked")
}

fn losses(review: Review) -> List<Int> { review.steps.map(step => Int(step.loss)) }

test "stopping too soon loses what the next viewing was expected to make" {
  // 20% of $800, less the $40 fee.
  review = review_of([certain(0, 700), long_shot], [0], 0)
  expect losses(review) == [0, 120]
  expect review.ledger == Ledger { par: 820, loss: 120, too_soon: 120, score: 700 }
  expect review.ledger.luck() == 0
}

test "one viewing too many is a mistake even when it strikes gold" {
  var lucks = Set<Int>()
  for seed in 0..40 {
    // 20% of $100 isn't worth $40.
    review = review_of([certain(0, 1400), long_shot], [0, 1], 1, u64(seed))
    expect losses(review)[..2] == [0, 20]
    lucks.add(review.ledger.luck())
  }

  expect lucks == Set.of([80, -20])
}

test "booking a worse house loses the difference" {
  expect losses(review_of([certain(0, 700), certain(0, 450)], [0, 1], 1)) == [0, 0, 250]
}

// Returns what was lost by choosing, by stopping too soon and by stopping too late.
fn parts(review: Review) -> (Int, Int, Int) {
  (review.ledger.choosing(), review.ledger.too_soon, review.ledger.too_late)
}

test "a viewing's loss is stopping if it was time to book, and otherwise choosing" {
  listings = [certain(0, 1400), certain(30, 200)]
  expect parts(review_of(listings, [0, 1], 0)) == (0, 0, 30)
  expect parts(review_of(listings, [1, 0], 0)) == (30, 0, 0)
}

test "a viewing after one that would only break even is too late" {
  // With $1,300 in hand, the long shot would add just its fee.
  listings = [certain(0, 1300), long_shot, certain(30, 200)]
  expect parts(review_of(listings, [0, 2], 0)) == (0, 0, 30)
}

test "of a booking's loss, what the best house would have lost is stopping, and the rest choosing" {
  listings = [certain(0, 700), certain(0, 450), long_shot]
  expect parts(review_of(listings, [0, 1], 0)) == (0, 120, 0)
  expect parts(review_of(listings, [0, 1], 1)) == (250, 120, 0)
  expect parts(review_of(listings[..2], [0, 1], 1)) == (250, 0, 0)
}

test "either of two equally good moves is sound" {
  first = each(0, 1)
  expect review_of([long_shot, long_shot], [first], first).steps[0].loss == 0
}

test "the expert makes no mistakes" (seed: u64) {
  var rng = random.new(seed)
  review = Review.of(expert.play(Search.new(small_catalog(seed), edit rng))) else panic("unbooked")
  expect review.ledger.loss == 0
}

// A half goes away from zero. The model's floats can land just short of one, so they're nudged by
// more than their error, and less than the step between any two results of a small catalog.
fn is_rounded(dollars: Int, modeled: F64) -> Bool {
  F64(dollars) == (modeled + if modeled < 0.0 { -1e-9 } else { 1e-9 }).round()
}

// Plays at random, and checks every figure of the review against the model.
fn expect_model_agrees(listings: [Listing], seed: u64) {
  var rng = random.stream(seed, 1)
  viewed = rng.sample(List.filled_by(listings.size, at => Size(at)), rng.between(1, listings.size))
  booked = viewed[rng.below(viewed.size)]
  review = review_of(listings, viewed, booked, seed)
  expect is_rounded(review.ledger.par, model.best_play(listings, none))

  var unseen = List.filled_by(listings.size, at => Size(at)), best: Int? = none, surprises = 0.0
  for turn, house in viewed {
    at = unseen.find(house) else panic("it was viewed twice")
    before = unseen.map(other => listings[other])
    expected = model.after_viewing(before, at, best)
    expect is_rounded(review.steps[turn].loss, model.best_play(before, best) - expected)

    was_time_to_book = best is some(value) and model.best_play(before, best) < F64(value) + 1e-6
    step = review.steps[turn]
    expect step.too_soon == 0 and step.too_late == if was_time_to_book { step.loss } else { 0 }

    _ = unseen.remove(at)
    found = review.known.value_of(review.known.viewings[turn])
    best = max(best else found, found)
    surprises += model.best_play(unseen.map(other => listings[other]), best)
      - F64(listings[house].fee)
      - expected
  }

  kept = review.known.value_of(review.known.viewing_of(booked) else panic("unseen"))
  left = model.best_play(unseen.map(other => listings[other]), best)
  expect is_rounded(review.steps[viewed.size].loss, left - F64(kept))
  expect is_rounded(review.steps[viewed.size].too_soon, left - F64(best else panic("unseen")))
  expect review.steps[viewed.size].too_late == 0

  // Luck takes up the rounding of par and of each step.
  expect (F64(review.ledger.luck()) - surprises).abs() <= 0.500001 * F64(review.steps.size + 1)
}

test "par, each loss and the luck match a player who tries everything" (seed: u64) {
  expect_model_agrees(small_catalog(seed), seed)
}

test "par, losses and luck match the model on extreme listings" (
  first: Listing,
  others: List<Listing>,
  seed: u64,
) {
  expect_model_agrees([first] + others.first_items(3), seed)
}

test "par, losses and luck match the model on real houses, whose amounts often end in 50 cents" (
  seed: u64,
) {
  var rng = random.new(seed)
  listings = catalog.generate(family.cast[seed % 10], Week.all[seed % 3], edit rng)
  expect_model_agrees(rng.sample(listings, rng.between(1, 4)), seed)
}

test "the planner is as good as the player who tries everything" (seed: u64) {
  listings = small_catalog(seed)
  expect (model.follow(model.plan(listings), none) - model.best_play(listings, none)).abs() < 1e-6
}

// Returns what the planner expects if it has to view `order[at]` first.
fn jumping_to(order: [Listing], at: Size, best: Int?) -> F64 {
  var rest = copy order
  first = rest.remove(at)
  model.follow([first] + rest, best)
}

test "on forty houses, par and each loss match the planner, and no other viewing beats it" {
  seed = each(0..30)
  var rng = random.stream(seed, 1)
  listings = catalog.generate(family.cast[seed % 10], Week.all[seed % 3], edit rng)
  viewed = rng.sample(List.filled_by(40, at => Size(at)), if seed == 0 { 40 } else { 1 + seed % 6 })
  booked = viewed[rng.below(viewed.size)]
  review = review_of(listings, viewed, booked, u64(seed))
  var unseen = model.plan(listings), best: Int? = none
  expect is_rounded(review.ledger.par, model.follow(unseen, none))

  for turn, step in review.steps {
    stopping = if best is some(value) { F64(value) } else { -F64.infinity() }
    top = max(stopping, model.follow(unseen, best))
    for at in 0..unseen.size { expect jumping_to(unseen, at, best) <= top + 1e-6 }

    house = viewed.get(turn) else booked
    found = review.known.value_of(review.known.viewing_of(house) else panic("unseen"))
    if unseen.find(listings[house]) is some(at) {
      expect step.move == :view(house) and is_rounded(step.loss, top - jumping_to(unseen, at, best))
      expect step.too_soon == 0
        and step.too_late == if top < stopping + 1e-6 { step.loss } else { 0 }
      _ = unseen.remove(at)
      best = max(best else found, found)
    } else {
      expect step.move == :book(house) and is_rounded(step.loss, top - F64(found))
      expect is_rounded(step.too_soon, top - stopping) and step.too_late == 0
    }
  }

  var search = Search.new(listings, edit rng)
  expect Review.of(expert.play(search))?.ledger.loss == 0
}

test "a slip of under 50 cents is sound, and one of 50 cents or more loses a dollar" {
  // With $1,000 in hand, the second viewing gains that many cents, for no fee.
  (percent, loss) = each((49, 0), (50, 1), (51, 1))
  slim = offer(0, (0, 99 - percent), (0, 1), (1001, percent))
  expect losses(review_of([certain(0, 1000), slim], [0], 0)) == [0, loss]
}

test "later viewings are named once stopping loses a dollar more than the next one would add" {
  // With $1,000 in hand, the first would add $50 or $50.50. Half the time it finds nothing, and the
  // second then adds `extra` / 10.
  (top, extra, loss, is_named) = each(
    (1100, 0, 50, false),
    (1100, 9, 50, false),
    (1100, 10, 51, true),
    (1101, 0, 51, false),
    (1101, 19, 51, false),
    (1101, 20, 52, true),
  )

  first = offer(0, (0, 25), (0, 25), (top, 50))
  second = offer(0, (0, 45), (0, 45), (1000 + extra, 10))

  // What a worse booking loses doesn't count.
  review = review_of([certain(0, 1000), certain(0, 400), first, second], [0, 1], each(0, 1))
  expect review.steps[2].too_soon == loss
  expect forgoes_later_viewings(review.known, review.steps[2]) == is_named
}
