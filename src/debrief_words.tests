import random
import ./house { House }
import ./listing { Dollars, Listing }
import ./samples { certain, offer }
import ./search { Search }

fn named(title: Str, entry: Listing) -> Listing {
  Listing { ..entry, house: House { ..entry.house, name: title } }
}

// Explains one step of a search of these houses: 0 is worth `safe`, 1 is a long shot, and 2 is bad.
fn comment(safe: Dollars, viewed: [Size], booked: Size, step: Size) -> Text {
  var rng = random.new(1)
  listings: List<Listing> = [
    named("Safe", certain(0, safe)),
    named("Wild", offer(40, (100, 60), (400, 25), (1500, 15))),
    named("Damp", certain(10, 200)),
  ]

  var search = Search.new(listings, edit rng)
  for house in viewed { search.view(house) }
  search.book(booked)
  explain(Review.of(search) else panic("it wasn't booked"), step)
}

test "a sound move is explained by its cutoff, or by what's in hand" {
  expect comment(700, [1], 1, 0)
    == "Sound. Wild had a cutoff of $1,233: with less than that in hand, it's worth its $40 fee."
  expect comment(710, [0, 1], 0, 1)
    == "Sound. Wild had a cutoff of $1,233. With $710 in hand, it would add $118.50 on average, for a $40 fee."
  expect comment(1400, [0], 0, 1)
    == "Sound. With $1,400 in hand, there was nothing to gain by looking on."
}

test "each kind of mistake has its own explanation" {
  expect comment(1400, [0, 1], 0, 1)
    == "One viewing too many, which loses $25 on average. Wild had a cutoff of $1,233. With $1,400 in hand, it would add $15 on average, for a $40 fee."
  expect comment(700, [2], 2, 0).starts_with(
    "Not the best house to try, which loses $10 on average. Damp had a cutoff of only $190. Wild had"
  )
  expect comment(700, [0], 0, 1)
    .starts_with("Stopped too soon, which loses $80 on average. Wild had")
  expect comment(700, [0, 2], 2, 2)
    .starts_with("Stopped too soon, and not on the best house seen, which loses $580")
  expect comment(1400, [0, 2], 2, 2) == "The right time to stop, but Safe was worth $1,200 more."
}

test "what's in hand is the best value seen, whatever has been paid" {
  expect comment(1400, [2, 0], 0, 2)
    == "Sound. With $1,400 in hand, there was nothing to gain by looking on."
  expect comment(710, [2, 0, 1], 0, 2).contains("With $710 in hand, it would add $118.50")
}

test "either of two houses that tie is the best one seen" {
  expect comment(200, [0, 2], each(0, 2), 2).starts_with("Stopped too soon, which loses $")
}

test verdict {
  0, 0     => "Flawless judgment, ordinary luck."
  1, 50    => "Good judgment, ordinary luck."
  30, 51   => "Good judgment, good luck."
  31, -50  => "Shaky judgment, ordinary luck."
  100, -51 => "Shaky judgment, bad luck."
  101, 0   => "Poor judgment, ordinary luck."
}

test "there's no word of later viewings if one viewing accounts for stopping too soon" {
  expect comment(700, [0, 2], each(0, 2), 2)
    .ends_with("it would add $120 on average, for a $40 fee.")
}
