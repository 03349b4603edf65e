// These tests play by the keys, and are here because they have to reach into a round.
import extra/tui { Event, Key, Run }
import ./keystrokes { down, quick_family }
import ./listing { Grade, Odds, Roll }
import ./player { Player }

test "nothing on the screen depends on a house that hasn't been viewed" (
  seed: u64,
  choices: List<u8>,
) {
  var one = Player.new(seed), other = Player.new(seed), rng = random.new(seed)
  other.state.round.search = Search.new(one.state.round.search.known.listings, edit rng)
  keys: List<Text> = ["r", "d", "l", "p", "s", "w", "u", "f", "c", "o", "v", down, down]
  for choice in choices.first_items(20) {
    key = keys[choice % keys.size]
    _ = one.press(key)
    _ = other.press(key)
    if one.state.round.search.known != other.state.round.search.known { return }
    expect one.frame().runs() == other.frame().runs()
  }
}

fn roll_for(odds: Odds, grade: Grade) -> Roll {
  match grade {
    :poor => 0
    :fair => odds.poor.percent
    :great => 99
  }
}

// Returns the same catalog, unseen, in a world where all but the `kept` houses are another grade.
fn other_world(search: Search, kept: [Size], edit rng: Rng) -> Search {
  var opened = search.restarted(), rolls = List<Roll>()
  for house, entry in search.known.listings {
    opened.view(house)
    shift = if kept.has(house) { 0 } else { rng.between(1, 2) }
    grade = Grade.all[(Int(opened.known.viewings[house].grade) + shift) % 3]
    rolls.push(roll_for(entry.odds, grade))
  }

  Search.from_rolls(search.known.listings, rolls)
}

// A key or a click, the screen after it, and how many viewings had then been paid for.
data Turn { event: Event, screen: List<List<Run>>, paid: Size }

// Takes one turn, unless it would book a house, since the expert's search is shown after that.
fn Player.try_turn(edit self, event: Event) -> Turn? {
  var next = copy self
  screen = next.send(event).runs()
  if next.state.round.search.booked is not none { return none }
  self = next
  Turn { event, screen, paid: @state.round.search.known.viewings.size }
}

// Plays `turns` again from `start`, once for each number of viewings, in a world that has only the
// houses viewed by then in common with the player's.
fn Player.expect_no_leak(self, start: Player, turns: [Turn], edit rng: Rng) {
  viewed = @state.round.search.known.viewings.map(viewing => viewing.house)
  for paid in 0..=viewed.size {
    var other = copy start
    other.state.round.search = other_world(start.state.round.search, viewed[..paid], edit rng)
    _ = other.frame()
    for turn in turns.filter(turn => turn.paid <= paid) {
      expect other.send(turn.event).runs() == turn.screen
    }
  }
}

test "the help and the booking dialog give away no unseen house, before or after any viewing" {
  seed = each(1..=8)
  start = Player.new(u64(seed))
  help: List<Key> = [:char('?'), :escape]
  viewing: List<Key> = [:char('v'), :char('b'), :down, :escape, :char('o'), :down]
  var player = copy start, rng = random.new(seed), turns = List<Turn>()
  for key in help + viewing + help + [:char('u')] + viewing + [:char('f')] + viewing + help {
    turns.push(player.try_turn(:key(key, :plain)) else panic("none of these books"))
  }

  player.expect_no_leak(start, turns, edit rng)
}

test "the question that q asks gives away no unseen house, and nor does going back from it" {
  seed = each(1..=8)
  start = Player.new(u64(seed))
  keys: List<Key> = [:char('v'), :char('u'), :down, :char('?'), :escape, :char('v'), :char('b')]
  asking: List<Key> = [:char('q'), :char('v'), :enter, :escape]
  var player = copy start, rng = random.new(seed), turns = List<Turn>()
  for key in keys.flat_map(move => [move] + asking) {
    turns.push(player.try_turn(:key(key, :plain)) else panic("none of these books"))
  }

  expect player.state.round.search.known.viewings.size == 2
  player.expect_no_leak(start, turns, edit rng)
}

test "the coach gives away no unseen house" {
  seed = each(1..=8)
  start = Player.new(u64(seed))
  keys: List<Key> = [:char('v'), :down, :char('v'), :char('u'), :char('v'), :char('f'), :char('v')]
  asking: List<Key> = [:char('a'), :escape, :char('t'), :char('a'), :escape]
  var player = copy start, rng = random.new(seed), turns = List<Turn>()
  for key in asking + keys.flat_map(move => [move] + asking) {
    turns.push(player.try_turn(:key(key, :plain)) else panic("none of these books"))
  }

  expect player.state.round.search.known.viewings.size == 4
  player.expect_no_leak(start, turns, edit rng)
}

test "no run of keys and clicks gives away an unseen house, for any family" (seed: u64) {
  set_time_limit(120s)
  var start = Player.new(seed), rng = random.new(seed), turns = List<Turn>()
  _ = start.press(quick_family.repeat(rng.below(6)))
  var player = copy start
  for _ in 0..40 {
    event = player.random_event(edit rng)
    if player.try_turn(event) is some(turn) { turns.push(turn) }
  }

  player.expect_no_leak(start, turns, edit rng)
}
