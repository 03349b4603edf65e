// These tests play the game by its keys, with no terminal.
import random
import extra/tui
import ./keystrokes {
  down, escape, home, quick_family, quick_season, right, routes_to_each_screen, view_all,
}
import ./player { Player, words_of }
import ./result_line
import ./search { Search }

test "a small window pauses the game" {
  var player = Player.new(1)
  (columns, rows) = each((79, 24), (80, 23))
  expect player.resize(columns, rows, keys: "v").contains("Make the window")
  expect player.resize(80, 24).contains("Nothing viewed yet")
}

test "whatever is pressed or clicked, the total is the booked values less the fees" {
  seed = each(1, 2, 3, 4, 5)
  var player = Player.new(u64(seed)), rng = random.new(seed), earlier = 0
  var has_asked = false, whose = "You"
  while not player.state.is_over() {
    before = copy player.state
    event = player.random_event(edit rng)
    screen = player.send(event).text()

    if player.state.past.size > before.past.size { earlier += score_so_far(before) }
    total = earlier + if player.state.is_over() { 0 } else { score_so_far(player.state) }
    if event is :key(:char('t' | 'a'), _) { has_asked = true }
    if has_asked and player.state.round.search.booked is not none { whose = "Coached" }
    expect screen.contains("{whose} {money(total)}  Expert")
  }
}

test "whatever is pressed or clicked, each season's line has its seed and its last title bar" {
  set_time_limit(120s)
  seed = each(1, 2, 3)
  var player = Player.new(u64(seed)), rng = random.new(seed), earlier = List<Text>()
  var latest = List<Text>(), families = 0
  while earlier.size < 2 {
    (was_over, was_booked) = (player.state.is_over(), player.state.round.search.booked is not none)
    title = player.send(player.random_event(edit rng)).text().lines()[0]
    if was_over and not player.state.is_over() {
      earlier.append(latest)
      (latest, families) = ([], 0)
    }

    if not was_booked and player.state.round.search.booked is not none { families += 1 }
    if families > 0 {
      [_, mine, _, theirs] = title.words().list().last_items(4) else panic("there's no title")
      scores = "me {mine}, the expert {theirs}."
      latest = ["Seed {seed + earlier.size}, {families} of 6 families: {scores}"]
    }

    lines = player.state.results().map(season => result_line.of(season))
    expect lines.map(line => "{line.cut('.').0}.") == earlier + latest
  }
}

// Returns this round's score, or 0 before a booking.
fn score_so_far(state: Game) -> Int {
  known = state.round.search.known
  booked = state.round.search.booked else return 0
  var score: Int = known.listings[booked.house].odds.outcome(booked.grade).value
  for house, entry in known.listings {
    if known.has_viewed(house) { score -= entry.fee }
  }

  score
}

test "a screen of any size can be drawn" (columns: u8, rows: u8) {
  var player = Player.new(1)
  _ = player.press(each("", "?", "vt", "v{down}a", "vb", "vb\r", quick_season))
  _ = player.resize(Int(columns), Int(rows))
}

test "the title bar is one unbroken band, which a wide window doesn't stretch" {
  var player = Player.new(1)
  _ = player.resize(200, 40)
  band = player.frame().runs()[0].filter(run => run.style == look.banner)
  expect tui.row_width(band) == 96
}

// Returns a search in which every house has been viewed, in the catalog's order.
fn opened(search: Search) -> Search {
  var all_seen = search.restarted()
  for house in 0..40 { all_seen.view(house) }
  all_seen
}

// Sends a key or a click, and checks that it does no more to the game than the rules allow.
fn Player.expect_fair(edit self, event: tui.Event) {
  before = copy @state
  _ = @send(event)
  (was, now) = (before.round.search, @state.round.search)
  if @state.seed != before.seed {
    expect before.is_over() and event == :key(:char('p'), :plain)
  } else if @state.past != before.past {
    expect was.booked is not none and event == :key(:char('n'), :plain)
    expect @state.past[..@state.past.size - 1] == before.past
  } else {
    expect opened(now) == opened(was)
    expect now.known.viewings.first_items(was.known.viewings.size) == was.known.viewings
    if was.booked is not none { expect now == was }
    if now.known != was.known {
      expect event is :key(:char('v') | :enter, :plain)
      expect now.known.viewings.size == was.known.viewings.size + 1
    }
  }
}

// A screen could take a key without listing it, so this adds every character.
fn Player.events_and_characters(edit self) -> List<tui.Event> {
  var events = @events()
  for byte in u8(32)..127 { events.push_unique(:key(:char(Char(byte)), :plain)) }
  events
}

test "on no screen does a key change a house, undo a move, or charge a fee unless it views one" {
  var start = Player.new(1)
  _ = start.press(each(routes_to_each_screen))
  for event in start.events_and_characters() {
    var player = copy start
    player.expect_fair(event)
  }
}

test "nor does any run of keys and clicks" (seed: u64) {
  set_time_limit(120s)
  var player = Player.new(seed), rng = random.new(seed)
  for _ in 0..60 { player.expect_fair(player.random_event(edit rng)) }
}

test "in a small window, only quitting works, and the game then goes on from where it was" {
  var start = Player.new(1)
  screen = start.press(each(routes_to_each_screen))
  size = each((79, 24), (80, 23))
  for event in start.events_and_characters() {
    var player = copy start
    player.session.resize(size)  // The event comes before the window is drawn again.
    expect player.send(event).text().contains("Make the window")
    expect player.session.has_quit() == (event == :key(:char('q'), :plain))
    if not player.session.has_quit() { expect player.resize(80, 24) == screen }
  }
}

// What a terminal sends for each key, but for the two that may begin a longer key after Esc.
fn keys_after_escape() -> List<Text> {
  var keys: List<Text> = ["é"]
  for byte in u8(0)..128 {
    if byte is not '[' | 'O' { keys.push("{Char(byte)}") }
  }

  named = "[A [B [C [D [H [F [Z [2~ [3~ [5~ [6~ [1;5B OA OB OC OD OP"
  keys + named.words().map(name => "{escape}{name}")
}

test "on every screen, Esc and another key do the same together as they do slowly" {
  set_time_limit(120s)
  scrolled = "v{down}".repeat(20)
  others: List<Text> = ["vq", "vbq", "vaq", "v?q", scrolled, "{scrolled}b\r{right}"]
  var start = Player.new(1)
  _ = start.press(each(routes_to_each_screen + others))
  _ = start.press(each("", "?"))
  var escaped = copy start
  _ = escaped.press(escape)
  for key in keys_after_escape() {
    var slow = copy escaped, quick = copy start
    expect quick.press("{escape}{key}") == slow.press(key)
    expect quick.state == slow.state and quick.session.has_quit() == slow.session.has_quit()
    expect quick.selected_row() == slow.selected_row()
  }
}

// Types the keys, and returns the title bar.
fn Player.title(edit self, keys: Str) -> Text { @press(keys).lines()[0].trim() }

test "the title bar says Coached from a coached family's booking to the end of that season" {
  var player = Player.new(11)
  expect player.title("tv").ends_with(" You $0  Expert $0")
  for keys in ["b\r", "n", "?"] {
    expect player.title(keys).ends_with(" Coached $660  Expert $1,305")
  }

  expect player.title(" " + quick_family.repeat(5)).ends_with(" Coached $1,380  Expert $6,010")
  expect player.title("p").ends_with(" You $0  Expert $0")
}

test "a family that I'm still searching for doesn't mark the title bar" {
  var player = Player.new(11)
  expect player.title("{quick_family}t").ends_with(" You $430  Expert $1,305")
  expect player.title("vb\r").ends_with(" Coached $625  Expert $2,615")
  expect player.state.results().map(season => result_line.of(season))
    == ["Seed 11, 2 of 6 families: me $625, the expert $2,615. With coaching for 1 of 2 families."]
}

test "the title bar is whole at 80 columns, even with a coached loss of five figures" {
  (choice, total) = each(("", "-$5,720"), (down.repeat(39), "-$10,580"))
  family = view_all + "b{choice}\r"
  var player = Player.new(11)
  expect words_of(player.title("t{home}{family}" + "n{family}".repeat(3)))
    == "ONE MORE VIEWING Family 4 of 6 · high season Coached {total} Expert $4,440"
}

test "on every screen, the total is marked exactly if it has a coached family, as its line is" {
  (helped, asking) = (each(0..6), each("t", "a{escape}"))
  var player = Player.new(11)
  for season in 0..2 {
    var is_coached = false
    for family in 0..6 {
      is_helped = season == 0 and family == helped
      if is_helped { _ = player.press(asking) }
      for keys in ["v", "b", "\r", "?", " ", "q", escape, "n", "?", " "] {
        if is_helped and keys == "\r" { is_coached = true }
        expect player.title(keys).contains(if is_coached { " Coached " } else { " You " })
        line = player.state.results().get(season).map(each => result_line.of(each))
        expect (line else "").contains("coaching") == is_coached
      }
    }

    _ = player.press("p")
  }
}
