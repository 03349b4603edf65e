import ./expert
import ./family
import ./review { Review }
import ./search { Search }

fn guests_for(seed: u64) -> Family { family.cast[seed % u64(family.cast.size)] }

fn catalog_for(seed: u64) -> List<Listing> {
  var rng = random.new(seed)
  generate(guests_for(seed), Week.all[seed % 3], edit rng)
}

test "a catalog has forty houses, each with its own name" (seed: u64) {
  expect Set.of(catalog_for(seed).map(entry => entry.house.name)).size == 40
}

test "every viewing costs something, and every house is a gamble" (seed: u64) {
  for entry in catalog_for(seed) {
    expect entry.fee > 0
    expect entry.odds.poor.value < entry.odds.fair.value < entry.odds.great.value
  }
}

test "the seed decides the catalog" {
  expect catalog_for(1) == catalog_for(1)
  expect catalog_for(1) != catalog_for(31)
}

test "every family has several houses that meet its needs" (seed: u64) {
  expect catalog_for(seed).count(entry => guests_for(seed).missed_needs(entry.house) == 0) >= 6
}

test "a listing's figures are already for the family" (seed: u64) {
  guests = guests_for(seed)
  for entry in catalog_for(seed) {
    House { sleeps, features, kind, .. } = entry.house
    missed = guests.needs.count(need => not features.has(need)) + Int(sleeps < guests.party)
    bonus = 70 * guests.wishes.count(wish => features.has(wish))
    values = [entry.odds.poor.value, entry.odds.fair.value, entry.odds.great.value]
    percents = [shape(kind).poor, shape(kind).fair, shape(kind).great]
    expect List.filled_by(101, at => 650 + at).any(usual => {
      var worth = usual + bonus
      for _ in 0..missed { worth = worth * 2 / 3 }
      [0, 1, 2].all(at => values[at] == worth * percents[at] / 100 / 10 * 10)
    })
  }
}

const trials = 100

fn trial(seed: Int) -> Search {
  var rng = random.stream(seed, 1)
  Search.new(catalog_for(u64(seed)), edit rng)
}

test "the expert settles for less than a great house about half the time" {
  var settled = 0
  for seed in 0..trials {
    if expert.play(trial(seed)).booked?.grade != :great { settled += 1 }
  }

  expect 30 <= settled <= 70
}

test "no habit that ignores the fees comes close to good judgment" {
  is_by_average = each(true, false)
  max_viewings = each(1, 3, 40)
  var loss = 0
  for seed in 0..trials {
    var search = trial(seed)
    listings = copy search.known.listings
    order = List.filled_by(size, at => Size(at)).sorted_by(at => {
      if is_by_average {
        -listings[at].odds.average_cents()
      } else {
        -listings[at].odds.great.value
      }
    })

    for house in order.first_items(max_viewings) {
      search.view(house)
      if search.known.viewing_of(house)?.grade == :great { break }
    }

    search.book(search.known.best()?.house else panic("nothing was viewed"))
    loss += Review.of(search)?.ledger.loss else panic("it wasn't booked")
  }

  expect loss / trials > 100
}
