import random
import ./house { House }
import ./listing { Dollars, Listing }
import ./samples { certain, offer }
import ./search { Search }

fn named(title: Str, entry: Listing) -> Listing {
  Listing { ..entry, house: House { ..entry.house, name: title } }
}

// Explains one step of a search of these houses: 0 is worth `safe`, 1 is a long shot, and 2 is bad.
fn comment(safe: Dollars, viewed: [Size], booked: Size, step: Size) -> Text {
  var rng = random.new(1)
  listings: List<Listing> = [
    named("Safe", certain(0, safe)),
    named("Wild", offer(40, (100, 60), (400, 25), (1500, 15))),
    named("Damp", certain(10, 200)),
  ]

  var search = Search.new(listings, edit rng)
  for house in viewed { search.view(house) }
  search.book(booked)
  explain(Review.of(search) else panic("it wasn't booked"), step)
}

test "sound moves" {
  expect comment(700, [1], 1, 0)
    == "Sound. Wild had a cutoff of $1,233: with less than that in hand, it's worth its $40 fee."
  expect comment(710, [0, 1], 0, 1)
    == "Sound. Wild had a cutoff of $1,233. With $710 in hand, it would add $118.50 on average, for a $40 fee."
  expect comment(1400, [0], 0, 1)
    == "Sound. With $1,400 in hand, there was nothing to gain by looking on."
}

test "each kind of mistake" {
  expect comment(1400, [0, 1], 0, 1)
    == "One viewing too many, which loses $25 on average. Wild had a cutoff of $1,233. With $1,400 in hand, it would add $15 on average, for a $40 fee."
  expect comment(700, [2], 2, 0).starts_with(
    "Not the best house to try, which loses $10 on average. Damp had a cutoff of only $190. Wild had"
  )
  expect comment(700, [0], 0, 1)
    .starts_with("Stopped too soon, which loses $80 on average. Wild had")
  expect comment(700, [0, 2], 2, 2)
    .starts_with("Stopped too soon, and not on the best house seen, which loses $580")
  expect comment(1400, [0, 2], 2, 2) == "The right time to stop, but Safe was worth $1,200 more."
}

test "what's in hand is the best value seen, whatever has been paid" {
  expect comment(1400, [2, 0], 0, 2)
    == "Sound. With $1,400 in hand, there was nothing to gain by looking on."
  expect comment(710, [2, 0, 1], 0, 2).contains("With $710 in hand, it would add $118.50")
}

test "either of two houses that tie is the best one seen" {
  expect comment(200, [0, 2], each(0, 2), 2).starts_with("Stopped too soon, which loses $")
}

test verdict {
  0, 0     => "Flawless judgment, ordinary luck."
  1, 50    => "Good judgment, ordinary luck."
  30, 51   => "Good judgment, good luck."
  31, -50  => "Shaky judgment, ordinary luck."
  100, -51 => "Shaky judgment, bad luck."
  101, 0   => "Poor judgment, ordinary luck."
}

test "a lucky win isn't called good judgment, nor an unlucky loss bad" {
  rival = Ledger { par: 1000, score: 900 }
  lucky = Ledger { par: 1000, loss: 250, score: 1300 }
  expect verdict(lucky.loss, lucky.luck()) == "Poor judgment, good luck."
  expect comparison(lucky, rival)
    == "You beat the expert by $400. Your mistakes cost $250, and luck favored you by $650."

  unlucky = Ledger { par: 1000, loss: 10, score: 500 }
  expect verdict(unlucky.loss, unlucky.luck()) == "Good judgment, bad luck."
  expect comparison(unlucky, rival)
    == "The expert beat you by $400. Your mistakes cost $10, and luck favored the expert by $390."
  expect comparison(rival, rival)
    == "You tied with the expert. Your mistakes cost $0, and luck favored neither of you."
}

test "it says to work on choosing unless stopping cost more" {
  (loss, too_soon, too_late, lesson) = each(
    (1, 0, 0, "Work on your choosing: it cost $1."),
    (2400, 700, 500, "Work on your choosing: it cost $1,200."),
    (2399, 700, 500, "Work on your stopping: too soon cost $700, too late $500."),
    (1, 0, 1, "Work on your stopping: too soon cost $0, too late $1."),
  )

  expect what_to_work_on(Ledger { loss, too_soon, too_late }) == lesson
  expect what_to_work_on(Ledger { par: 900, score: 100 }) is none
}

test "there's no word of later viewings if one viewing accounts for stopping too soon" {
  expect comment(700, [0, 2], each(0, 2), 2)
    .ends_with("it would add $120 on average, for a $40 fee.")
}

fn line_for(families: Size, coached: Size, loss: Size = 0) -> Text {
  (player, rival) = (Ledger { loss, score: -1135 }, Ledger { score: 6010 })
  result_line(Summary { seed: 4821, families, coached, player, expert: rival })
}

test "a result has a rank only with all six families housed" {
  expect line_for(5, 0) == "Seed 4821, 5 of 6 families: me -$1,135, the expert $6,010."
  expect line_for(6, 0)
    == "Seed 4821, 6 of 6 families: me -$1,135, the expert $6,010. My rank: the expert's equal."
}

test "a coached result says so, with or without a rank" {
  expect line_for(1, 1)
    == "Seed 4821, 1 of 6 families: me -$1,135, the expert $6,010. With coaching for 1 of 1 family."
  expect line_for(2, 1)
    == "Seed 4821, 2 of 6 families: me -$1,135, the expert $6,010. With coaching for 1 of 2 families."
  expect line_for(6, 2, loss: 1201)
    == "Seed 4821, 6 of 6 families: me -$1,135, the expert $6,010. My rank, with coaching for 2 of 6 families: tourist."
}
