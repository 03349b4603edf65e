// Views the first few houses and books the first. Returns the score, worked out by hand.
fn Game.house_family(edit self, viewings: Size) -> Int {
  for house in 0..viewings { @round.search.view(house) }
  @round.book(0)
  known = @round.search.known
  known.value_of(known.viewings[0]) - known.listings[..viewings].sum(entry => entry.fee)
}

test "a season has six different families, and its score is the sum of theirs" (seed: u64) {
  var state = Game.new(seed), total = 0
  for number in 0..6 {
    expect not state.is_over()
    total += state.house_family(1 + number % 2)
    expect state.totals().0.score == total
    state.advance()
    expect state.totals().0.score == total
  }

  state.advance()
  expect state.is_over() and state.totals().0.score == total
  expect Set.of(state.past.map(placement => placement.family_name)).size == 6
  expect state.totals().1.loss == 0 and state.totals().1.par == state.totals().0.par
}

test "a family can't be skipped" {
  var state = Game.new(1)
  state.round.search.view(0)
  state.advance()
  expect state.past.is_empty() and state.round.search.known.viewings.size == 1
}

test "a seed gives the same season however it's played" {
  var hasty = Game.new(5), thorough = Game.new(5)
  for _ in 0..6 {
    expect hasty.round.search == thorough.round.search
    _ = hasty.house_family(1)
    _ = thorough.house_family(40)
    hasty.advance()
    thorough.advance()
  }

  expect hasty.totals().1 == thorough.totals().1
}
