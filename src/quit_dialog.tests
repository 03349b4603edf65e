// These tests play the game by its keys, with no terminal.
import random
import extra/tui { Event }
import ./keystrokes { down, escape, quick_family, quick_season, right, up }
import ./player { Player, clicks, every_key, lines_of }

const question = "Quit this season? It isn't saved."
const last_debrief = quick_family.repeat(5) + "vb\r"

// The keys that lead to each kind of screen in a season that's under way.
const mid_season_routes: List<Text> = [
  "v",
  "v?",
  "vuoo{down.repeat(15)}{up}",
  "vrdlpsw",
  "vt",
  "v{down}a",
  "v{down}vb{down}",
  "v{down}".repeat(15) + "b{down.repeat(12)}{up}",
  "vb\r",
  "v{down}vb\r{right}{down}",
  "vb\r?",
  quick_family,
  "{quick_family}?",
  last_debrief,
]

fn is_answer(event: Event) -> Bool { event is :key(:char('y') | :escape, :plain) }

test "q quits at once before the first viewing, and after the end of the season" {
  var player = Player.new(11)
  _ = player.press(each("", "w", "?", "b", quick_season, quick_season + "?", quick_season + "p"))
  expect not player.session.has_quit()
  _ = player.press("q")
  expect player.session.has_quit()
}

test "while a season is under way, q asks, and y then quits" {
  var player = Player.new(11)
  _ = player.press(each(mid_season_routes))
  screen = player.press("q")
  expect screen.contains(question) and screen.contains("--seed 11 ")
  expect not player.session.has_quit()
  _ = player.press("y")
  expect player.session.has_quit()
}

test "the question, the whole seed and both keys can be read" {
  var player = Player.new(u64.max_value())
  _ = player.press(each(mid_season_routes))
  shown = lines_of(player.press("q"))
  row = shown.find_where(line => line.contains(question)) else panic("it didn't ask")
  expect shown[row + 2].contains(
    "To play these houses again, start with --seed 18446744073709551615"
  )
  expect shown[row + 4].contains("y quit escape go back")
}

test "a slip after the first viewing costs nothing" {
  var player = Player.new(11)
  before = player.press("v")
  expect before.contains("★ Alder Villa $460 - fees $30 = $430 if you stop now")
  expect player.press("qq\rvbnf{down}").contains(question)
  expect player.press(escape) == before
  expect player.press("y") == before and not player.session.has_quit()
  _ = player.press("qy")
  expect player.session.has_quit()
}

test "Esc goes back from the question to the booking dialog, with the same house chosen" {
  var player = Player.new(11)
  before = player.press("v{down}vb{down}")
  expect before.contains("Book which") and player.selected_row().starts_with("Alder Villa")
  expect player.press("q\r").contains(question)
  expect player.press(escape) == before and player.selected_row().starts_with("Alder Villa")
  expect player.state.round.search.booked is none
  _ = player.press("\r")
  expect player.state.round.search.score() == 420
}

test "Esc goes back from the question to the debrief, to a new family, and to the help" {
  var player = Player.new(11)
  expect player.press("vb\rqn{escape}").contains("The Moreaus have their keys.")
  expect player.press("n").contains("The Lindqvists")
  expect player.press("q").contains(question)
  _ = player.press(escape)
  help = player.press("?")
  expect player.press("q").contains(question)
  expect player.press(escape) == help and help.contains("The job")
}

test "the sixth debrief still asks, and another season asks with its own seed" {
  var player = Player.new(11)
  expect player.press("{last_debrief}q").contains(question)
  _ = player.press(escape)
  expect player.press("n").contains("Your rank")
  screen = player.press("pvq")
  expect screen.contains(question) and screen.contains("--seed 12 ")
}

test "no single key ends a season that's under way, and y does nothing unasked" {
  set_time_limit(120s)
  var start = Player.new(11)
  before = start.press(each(mid_season_routes))
  for event in every_key() {
    var player = copy start
    screen = player.send(event).text()
    expect not player.session.has_quit() and player.state.seed == 11
    expect screen.contains(question) == (event == :key(:char('q'), :plain))
    if event is :key(:char('y'), _) { expect screen == before and player.state == start.state }
  }
}

test "the question ignores every key and click but its answers, and Esc goes back to where I was" {
  set_time_limit(120s)
  var player = Player.new(11)
  _ = player.press(each(mid_season_routes))
  (state, before) = (copy player.state, player.frame().runs())
  asking = player.send(:key(:char('q'), :plain)).runs()
  for event in every_key() + clicks() + [Event.paste("y")] {
    if not is_answer(event) { expect player.send(event).runs() == asking }
  }

  expect player.send(:key(:escape, :plain)).runs() == before
  expect player.state == state and not player.session.has_quit()
}

test "a game in which I ask and go back before every move is the same as one in which I don't" (
  seed: u64,
) {
  set_time_limit(120s)
  var steady = Player.new(seed), rng = random.new(seed)
  _ = steady.press("v")
  var slipping = copy steady
  for _ in 0..30 {
    if steady.state.is_over() { return }
    event = steady.random_event(edit rng)
    expect slipping.press("q").contains(question)
    if not is_answer(event) { _ = slipping.send(event) }
    _ = slipping.press(escape)
    expect slipping.send(event).runs() == steady.send(event).runs()
    expect slipping.state == steady.state
  }
}

test "the question waits while the window is too small, where q quits at once" {
  var player = Player.new(11)
  _ = player.press(each(mid_season_routes))
  expect player.press("q").contains(question)
  (columns, rows) = each((60, 20), (79, 24), (80, 23))
  expect not player.resize(columns, rows).contains(question)
  _ = player.press("y{escape}")
  expect player.resize(80, 24).contains(question) and not player.session.has_quit()
  _ = player.resize(columns, rows)
  _ = player.press("q")
  expect player.session.has_quit()
}

test "Esc goes back to the same highlight, even if the window was too small meanwhile" {
  var steady = Player.new(11)
  _ = steady.press(each(mid_season_routes))
  var player = copy steady
  _ = player.press("q")
  player.shrink_and_restore(60, 20)
  _ = player.press(escape)
  for keys in ["", down, "\r"] {
    _ = player.press(keys)
    _ = steady.press(keys)
    expect player.state == steady.state and player.selected_row() == steady.selected_row()
    expect player.session.focused_name() == steady.session.focused_name()
  }
}

test "behind the question, the debrief goes on explaining the expert's move" {
  var player = Player.new(11)
  var typing_ahead = copy player
  before = player.press("vb\r{right}").lines()
  expect player.press("q").lines()[16..23] == before[16..23]

  _ = typing_ahead.press("vb\r{right}q{escape}q")
  expect typing_ahead.frame().runs() == player.frame().runs()
}
