// These tests play the game by its keys, with no terminal.
import random
import extra/tui
import ./keystrokes { down, escape, quick_season, right, routes_to_each_screen }
import ./player { Player }
import ./search { Search }

test "a small window pauses the game" {
  var player = Player.new(1)
  (columns, rows) = each((79, 24), (80, 23))
  expect player.resize(columns, rows, keys: "v").contains("Make the window")
  expect player.resize(80, 24).contains("Nothing viewed yet")
}

test "a screen of any size can be drawn" (columns: u8, rows: u8) {
  var player = Player.new(1)
  _ = player.press(each("", "?", "vt", "v{down}a", "vb", "vb\r", quick_season))
  _ = player.resize(Int(columns), Int(rows))
}

// Returns a search in which every house has been viewed, in the catalog's order.
fn opened(search: Search) -> Search {
  var all_seen = search.restarted()
  for house in 0..40 { all_seen.view(house) }
  all_seen
}

// Sends a key or a click, and checks that it does no more to the game than the rules allow.
fn Player.expect_fair(edit self, event: tui.Event) {
  before = copy @state
  _ = @send(event)
  (was, now) = (before.round.search, @state.round.search)
  if @state.seed != before.seed {
    expect before.is_over() and event == :key(:char('p'), :plain)
  } else if @state.past != before.past {
    expect was.booked is not none and event == :key(:char('n'), :plain)
    expect @state.past[..@state.past.size - 1] == before.past
  } else {
    expect opened(now) == opened(was)
    expect now.known.viewings.first_items(was.known.viewings.size) == was.known.viewings
    if was.booked is not none { expect now == was }
    if now.known != was.known {
      expect event is :key(:char('v') | :enter, :plain)
      expect now.known.viewings.size == was.known.viewings.size + 1
    }
  }
}

// A screen could take a key without listing it, so this adds every character.
fn Player.events_and_characters(edit self) -> List<tui.Event> {
  var events = @events()
  for byte in u8(32)..127 { events.push_unique(:key(:char(Char(byte)), :plain)) }
  events
}

test "on no screen does a key change a house, undo a move, or charge a fee unless it views one" {
  var start = Player.new(1)
  _ = start.press(each(routes_to_each_screen))
  for event in start.events_and_characters() {
    var player = copy start
    player.expect_fair(event)
  }
}

test "nor does any run of keys and clicks" (seed: u64) {
  set_time_limit(120s)
  var player = Player.new(seed), rng = random.new(seed)
  for _ in 0..60 { player.expect_fair(player.random_event(edit rng)) }
}

test "in a small window, only quitting works, and the game then goes on from where it was" {
  var start = Player.new(1)
  screen = start.press(each(routes_to_each_screen))
  size = each((79, 24), (80, 23))
  for event in start.events_and_characters() {
    var player = copy start
    player.session.resize(size)  // The event comes before the window is drawn again.
    expect player.send(event).text().contains("Make the window")
    expect player.session.has_quit() == (event == :key(:char('q'), :plain))
    if not player.session.has_quit() { expect player.resize(80, 24) == screen }
  }
}

// What a terminal sends for each key, but for the two that may begin a longer key after Esc.
fn keys_after_escape() -> List<Text> {
  var keys: List<Text> = ["é"]
  for byte in u8(0)..128 {
    if byte is not '[' | 'O' { keys.push("{Char(byte)}") }
  }

  named = "[A [B [C [D [H [F [Z [2~ [3~ [5~ [6~ [1;5B OA OB OC OD OP"
  keys + named.words().map(name => "{escape}{name}")
}

test "on every screen, Esc and another key do the same together as they do slowly" {
  set_time_limit(120s)
  scrolled = "v{down}".repeat(20)
  others: List<Text> = ["vq", "vbq", "vaq", "v?q", scrolled, "{scrolled}b\r{right}"]
  var start = Player.new(1)
  _ = start.press(each(routes_to_each_screen + others))
  _ = start.press(each("", "?"))
  var escaped = copy start
  _ = escaped.press(escape)
  for key in keys_after_escape() {
    var slow = copy escaped, quick = copy start
    expect quick.press("{escape}{key}") == slow.press(key)
    expect quick.state == slow.state and quick.session.has_quit() == slow.session.has_quit()
    expect quick.selected_row() == slow.selected_row()
  }
}
