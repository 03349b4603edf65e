import ./keystrokes { quick_family }
import ./listing { Grade, Listing }
import ./player { Player }

// Views the first few houses and books the first. Returns the score, worked out by hand.
fn Game.house_family(edit self, viewings: Size) -> Int {
  for house in 0..viewings { @round.view(house) }
  @round.book(0)
  known = @round.search.known
  known.value_of(known.viewings[0]) - known.listings[..viewings].sum(entry => entry.fee)
}

test "a season has six different families, and its score is the sum of theirs" (seed: u64) {
  var state = Game.new(seed), total = 0
  for number in 0..6 {
    expect not state.is_over()
    total += state.house_family(1 + number % 2)
    expect state.summary().player.score == total
    state.advance()
    expect state.summary().player.score == total
  }

  state.advance()
  expect state.is_over() and state.summary().player.score == total
  expect Set.of(state.past.map(placement => placement.family_name)).size == 6
  expect state.summary().expert.loss == 0
    and state.summary().expert.par == state.summary().player.par
}

test "a family can't be skipped" {
  var state = Game.new(1)
  state.round.view(0)
  state.advance()
  expect state.past.is_empty() and state.round.search.known.viewings.size == 1
}

test "a season is under way from its first viewing until its last debrief is left" {
  var state = Game.new(1)
  expect not state.is_under_way()
  for number in 1..=6 {
    state.round.view(0)
    expect state.is_under_way()
    state.round.book(0)
    expect state.is_under_way()
    state.advance()
    expect state.is_under_way() == (number < 6)
  }
}

test "a summary counts a family, its fees and its coaching from its booking, and just once" {
  helped: List<Int> = each([], [0], [5], [1, 2, 4])
  var state = Game.new(11), total = 0
  expect state.summary() == Summary { seed: 11 }
  for number in 0..6 {
    before = state.summary()
    if helped.has(number) { state.round.ask_for_tip() }
    state.round.view(0)
    expect state.summary() == before

    total += state.house_family(2)
    summary = state.summary()
    expect summary.seed == 11 and summary.families == number + 1 and summary.player.score == total
    expect summary.coached == helped.count(family => family <= number)
    state.advance()
    expect state.summary() == summary
  }
}

test "each season with a family housed stays in the results, once and in order" {
  sizes = [each(0, 2, 6), each(0, 1, 6), each(0, 6)]
  var state = Game.new(u64.max_value() - 1), expected = List<(u64, Size, Int)>()
  for at, seed in [u64.max_value() - 1, u64.max_value(), 0] {
    expect state.round.search == Game.new(seed).round.search
    var total = 0
    for _ in 0..sizes[at] {
      total += state.house_family(1)
      state.advance()
    }

    if sizes[at] > 0 { expected.push((seed, sizes[at], total)) }
    results = state.results()
    expect results.map(season => (season.seed, season.families, season.player.score)) == expected
    state.play_again()
    expect state.results() == results
  }
}

test "a seed gives the same season however it's played" {
  var hasty = Game.new(5), thorough = Game.new(5)
  for _ in 0..6 {
    expect hasty.round.search == thorough.round.search
    _ = hasty.house_family(1)
    _ = thorough.house_family(40)
    hasty.advance()
    thorough.advance()
  }

  expect hasty.summary().expert == thorough.summary().expert
}

test "fees rise to high season and fall again, and each catalog is for the family that's shown" {
  (number, title, lowest, highest) = each(
    (0, "low", 10, 70),
    (1, "mid", 15, 100),
    (2, "high", 30, 130),
    (3, "high", 30, 130),
    (4, "mid", 15, 100),
    (5, "low", 10, 70),
  )

  var fees = List<Int>()
  for seed in 0..10 {
    var player = Player.new(u64(seed))
    expect player.press(quick_family.repeat(number))
      .contains("Family {number + 1} of 6 · {title} season")
    (guests, listings) = (player.state.round.guests, player.state.round.search.known.listings)
    expect listings.count(entry => guests.missed_needs(entry.house) == 0) >= 6
    for entry in listings {
      fees.push(entry.fee)

      // A great house is worth at least $780 unless it misses a need.
      if guests.missed_needs(entry.house) == 0 { expect entry.odds.great.value >= 780 }
    }
  }

  expect fees.min() == lowest and fees.max() == highest
}

// Returns a player at the end of a season with this much loss and luck in all. It's here because
// only this module may write `past`.
pub fn after_season(loss: Size, luck: Int) -> Player {
  even = Ledger { par: 900, score: 900 }
  var player = Player.new(1)
  player.state.past = List.filled(6, Placement {
    family_name: "Testers",
    player: even,
    expert: even,
    is_coached: false,
  })

  player.state.past[2].player = Ledger { par: 900, loss, score: 900 - loss + luck }
  player
}

// A house that a season dealt, and how it turned out.
data Dealt { entry: Listing, grade: Grade }

// Plays the seasons with seeds from 0 up, viewing every house, and returns their catalogs in order.
fn catalogs_of(seasons: Size) -> List<List<Dealt>> {
  var catalogs = List<List<Dealt>>()
  for seed in 0..seasons {
    var state = Game.new(u64(seed))
    while not state.is_over() {
      var opened = copy state.round.search
      for house in 0..40 { opened.view(house) }
      catalogs.push(opened.known.viewings.map(viewing => {
        Dealt { entry: opened.known.listings[viewing.house], grade: viewing.grade }
      }))

      _ = state.house_family(1)
      state.advance()
    }
  }

  catalogs
}

// How far some results are from what the listings promised, and how far chance would take them.
data Surprise { excess: F64 = 0.0, variance: F64 = 0.0 }

fn Dealt.surprise(self, grade: Grade) -> Surprise {
  chance = F64(@entry.odds.outcome(grade).percent) / 100.0
  Surprise { excess: F64(Int(@grade == grade)) - chance, variance: chance * (1.0 - chance) }
}

fn Surprise.add(edit self, other: Surprise) {
  @excess += other.excess
  @variance += other.variance
}

// Honest rolls are five standard deviations out less than once in a million tries.
fn Surprise.is_chance(self) -> Bool { @excess.abs() < 5.0 * @variance.sqrt() }

test "in real seasons, nothing that can be seen for free says more about a house than its odds" {
  set_time_limit(120s)
  var groups = Map<(Text, Int, Grade), Surprise>()
  for number, houses in catalogs_of(200) {
    for position, house in houses {
      for grade in Grade.all {
        clues: List<(Text, Int)> = [
          ("any house", 0),
          ("family", number % 6),
          ("position", position),
          ("percent", house.entry.odds.outcome(grade).percent),
          ("hundreds of dollars", house.entry.odds.fair.value / 100),
          ("fee", house.entry.fee),
          ("kind", Int(house.entry.house.kind)),
          ("sleeps", house.entry.house.sleeps),
          ("features", house.entry.house.features.size),
        ]

        for (clue, value) in clues {
          groups.get_or_insert((clue, value, grade), Surprise {}).add(house.surprise(grade))
        }
      }
    }
  }

  expect groups.filter((_, surprise) => not surprise.is_chance()).is_empty()
}

test "in real seasons, a house says nothing about another, in its own catalog or a later one" {
  set_time_limit(120s)
  houses = catalogs_of(30).flat_map(catalog => catalog)

  // Every distance within a catalog, and the same position up to two seasons later.
  for distance in List.filled_by(39, at => at + 1) + List.filled_by(12, at => 40 * (at + 1)) {
    var together = Surprise {}
    for at in distance..houses.size {
      (one, other) = (houses[at - distance].surprise(:poor), houses[at].surprise(:poor))
      together.add(Surprise {
        excess: one.excess * other.excess,
        variance: one.variance * other.variance,
      })
    }

    expect together.is_chance()
  }
}
