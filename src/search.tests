import ./samples { certain, offer }

fn search_of(listings: List<Listing>) -> Search {
  var rng = random.new(1)
  Search.new(listings, edit rng)
}

test "the score is the booked house's value less every fee, even if a better house was seen" {
  var search = search_of([certain(10, 500), certain(25, 900), certain(40, 700)])
  search.view(0)
  search.view(1)
  expect search.score() is none
  search.book(0)
  expect search.score() == 465
}

test "a score can be below zero" {
  var search = search_of([certain(80, 50)])
  search.view(0)
  search.book(0)
  expect search.score() == -30
}

test "a second look at a house is free" {
  var search = search_of([certain(10, 500)])
  search.view(0)
  search.view(0)
  expect search.known.fees() == 10
}

test "a house can't be booked unseen, and a booking is final" {
  var search = search_of([certain(10, 500), certain(25, 900), certain(40, 700)])
  search.view(0)
  search.book(1)
  expect search.booked is none
  search.view(2)
  search.book(0)
  search.view(1)
  search.book(2)
  expect search.score() == 450
}

test "the order of the viewings doesn't change what they find" (seed: u64) {
  var rng = random.new(seed)
  fresh = Search.new(List.filled(8, offer(5, (1, 30), (2, 40), (3, 30))), edit rng)
  var forward = copy fresh, backward = copy fresh
  for house in 0..8 {
    forward.view(house)
    backward.view(7 - house)
  }

  expect forward.known.viewings == backward.known.viewings.reversed()
}

test "houses turn out as often as their odds say, and independently" {
  var rng = random.new(7), counts = Map<(Grade, Grade), Int>()
  first = offer(5, (1, 60), (2, 30), (3, 10))
  second = offer(5, (1, 25), (2, 25), (3, 50))
  searches = 40_000
  for _ in 0..searches {
    search = Search.new([first, second], edit rng)
    counts.increment((search.truth[0], search.truth[1]))
  }

  expect counts.size == 9
  for (a, b), count in counts {
    expected = searches * first.odds.outcome(a).percent * second.odds.outcome(b).percent / 10_000
    expect (count - expected).abs() < 4 * expected.isqrt()  // four standard deviations
  }
}
