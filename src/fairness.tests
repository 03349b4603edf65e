// These tests check that no key or click, on any screen, does more than the rules allow.
// round.tests checks that no screen gives a house away.
import random
import extra/tui
import ./keystrokes { routes_to_each_screen }
import ./player { Player }
import ./search { Search }

// Returns a search in which every house has been viewed, in the catalog's order.
fn opened(search: Search) -> Search {
  var all_seen = search.restarted()
  for house in 0..40 { all_seen.view(house) }
  all_seen
}

// Sends a key or a click, and checks that it does no more to the game than the rules allow.
fn Player.expect_fair(edit self, event: tui.Event) {
  before = copy @state
  _ = @send(event)
  (was, now) = (before.round.search, @state.round.search)
  if @state.seed != before.seed {
    expect before.is_over() and event == :key(:char('p'), :plain)
  } else if @state.past != before.past {
    expect was.booked is not none and event == :key(:char('n'), :plain)
    expect @state.past[..@state.past.size - 1] == before.past
  } else {
    expect opened(now) == opened(was)
    expect now.known.viewings.first_items(was.known.viewings.size) == was.known.viewings
    if was.booked is not none { expect now == was }
    if now.known != was.known {
      expect event is :key(:char('v') | :enter, :plain)
      expect now.known.viewings.size == was.known.viewings.size + 1
    }
  }
}

test "on no screen does a key change a house, undo a move, or charge a fee unless it views one" {
  var start = Player.new(1)
  _ = start.press(each(routes_to_each_screen))
  for event in start.events_and_characters() {
    var player = copy start
    player.expect_fair(event)
  }
}

test "no run of keys and clicks changes a house, undoes a move, or charges but for a viewing" (
  seed: u64,
) {
  set_time_limit(120s)
  var player = Player.new(seed), rng = random.new(seed)
  for _ in 0..60 { player.expect_fair(player.random_event(edit rng)) }
}
