// These tests play the game by its keys, with no terminal.
import random
import extra/tui
import ./keystrokes { down, end, escape, home, quick_family, quick_season, up, view_all }
import ./player { Player, clicks, every_key, lines_of, words_of }

// Returns the lines of the open advice, without its keys or the screen around it.
fn advice_in(screen: Str) -> List<Text> {
  lines = screen.lines()
  top = lines.find_where(line => line.contains("The coach's advice")) else panic("it isn't open")
  keys = lines.find_where(line => line.contains("│ escape go back  q quit")) else panic("no keys")
  lines[top + 1..keys]
    .map(line => words_of(line.split_text("│").list()[1]))
    .filter(line => not line.is_empty())
}

test "the advice prices the best move, the highlighted house and booking now" {
  var player = Player.new(11)
  screen = player.press("fv{down}a")
  expect advice_in(screen) == [
    "Best move: View Wren Loft",
    "Its cutoff is $1,060. It would add $126 on average, for a $10 fee.",
    "Highlighted: Clover Rest",
    "Its cutoff is $795. It would add $80 on average, for a $45 fee.",
    "Viewing it now loses $25 on average.",
    "Booking Anchor House now loses $257 on average.",
    "That's more than the next viewing would add after its fee.",
    "The rest comes from later viewings.",
  ]

  expect screen.contains("coached") and player.press("v\rbt") == screen
  expect player.press("q").contains("Quit this season?")
  expect player.press(escape) == screen
  _ = player.press(escape)
  expect lines_of(player.press("vb{down}\r"))[21] == "You $945 -$65 -$216 -$49 $615 coached"
}

test "before any viewing, the advice has nothing to add to or to book, and q quits at once" {
  var player = Player.new(11)
  expect advice_in(player.press("ta")) == [
    "Best move: View Anchor House",
    "Its cutoff is $1,290, and its fee is $10.",
    "Highlighted: Anchor House",
    "Its cutoff is $1,290, and its fee is $10.",
    "Viewing it now is sound.",
  ]

  _ = player.press("q")
  expect player.session.has_quit()
}

test "the advice says when to stop, though a tip still names a house" {
  var player = Player.new(11)
  expect advice_in(player.press("tv".repeat(5) + "a")) == [
    "Best move: View Saltwind Nook",
    "Its cutoff is $910. It would add $61 on average, for a $60 fee.",
    "Booking Rowan Nook now loses $1 on average.",
  ]

  known = copy player.state.round.search.known
  expect known.viewings.map(viewing => known.listings[viewing.house].house.name)
    == ["Anchor House", "Wren Loft", "Rowan Nook", "Ivy Nook", "Marram Nook"]

  _ = player.press(escape)
  expect player.press("tv").contains("★ Saltwind Nook $1,510")
  expect player.press("t").contains("If you look on, try Clover Rest.")
  expect advice_in(player.press("a")) == [
    "Best move: Book Saltwind Nook",
    "Highlighted: Clover Rest",
    "Its cutoff is $795. It would add $0 on average, for a $45 fee.",
    "Viewing it now loses $45 on average.",
    "Booking Saltwind Nook now is sound.",
  ]

  _ = player.press(escape)
  expect lines_of(player.press("vb\r"))[21] == "You $945 $0 -$45 +$360 $1,260 coached"
}

test "the advice is about all forty houses, even if no house passes the filters" {
  var player = Player.new(11)
  first = advice_in(player.press("{quick_family}a"))
  _ = player.press(escape)
  expect player.press("dlpsw").contains("No house passes")
  expect advice_in(player.press("a")) == first[..2] and first[0].starts_with("Best move: View ")

  _ = player.press(escape)
  screen = player.press("c" + view_all + "t")
  expect screen.contains("Nothing is left to view.")
  star = lines_of(screen)[22].words().list()[1..3].join(" ")
  expect advice_in(player.press("a")) == ["Best move: Book {star}", "Booking {star} now is sound."]
}

test "a season with one tip and one piece of advice has two coached families" {
  var player = Player.new(11)
  _ = player.press("t{quick_family}a{escape}")
  lines = lines_of(player.press(quick_family.repeat(5)))
  expect lines.filter(line => line.contains("coached")) == lines[5..7]
  expect lines[12].starts_with("You $5,741 -$216 -$4,032 ") and lines[12].ends_with(" $1,380")
  expect lines.has("Your rank, with coaching for 2 of 6 families: tourist.")
  expect not player.press("p").contains("coached")
}

test "a season in which the coach's keys are pressed where they do nothing isn't coached" {
  var player = Player.new(11), unaided = Player.new(11)
  expect player.press("vbta\rtan".repeat(6)) == unaided.press(quick_season)
}

test "making the coach's best move every time ties with the expert" {
  var player = Player.new(11)
  while not player.state.is_over() {
    best_move = advice_in(player.press("a"))[0]
    _ = player.press(escape)
    listings = copy player.state.round.search.known.listings
    if listings.find_where(entry => best_move == "Best move: View {entry.house.name}") is some(at) {
      _ = player.press("{home}{down.repeat(at)}v")
    } else {
      _ = player.press("b")
      expect player.selected_row().starts_with(best_move.trim_prefix("Best move: Book "))
      _ = player.press("\rn")
    }
  }

  screen = player.press("")
  expect lines_of(screen)[12] == "You $5,741 $0 $0 +$269 $6,010"
  expect screen.contains("You tied with the expert.") and not screen.contains("Work on")
  expect screen.contains("Your rank, with coaching for 6 of 6 families: the expert's equal.")
}

test "the advice ignores every key and click but q and Esc, which goes back to just where I was" {
  set_time_limit(120s)
  var player = Player.new(11)
  _ = player.press("t" + each("", "vuoo{down.repeat(15)}{up}", "vt", "vrdlpsw"))
  (state, before) = (copy player.state, player.frame().runs())
  open = player.send(:key(:char('a'), :plain)).runs()
  for event in every_key() + clicks() + [tui.Event.paste("v")] {
    if event is not :key(:char('q') | :escape, :plain) { expect player.send(event).runs() == open }
  }

  expect player.send(:key(:escape, :plain)).runs() == before
  expect player.state == state and not player.session.has_quit()
}

test "keys that are typed ahead don't get past the advice" {
  var player = Player.new(11), patient = Player.new(11)
  expect player.press("vav\rbtd") == patient.press("va") and player.state == patient.state
}

// Returns the mark that the debrief should give a move, from the advice's line that begins `start`.
fn promised_mark(advice: [Text], start: Str) -> Text {
  line = advice.first_where(each => each.starts_with(start)) else panic("it isn't priced")
  if line.ends_with(" now is sound.") { return "sound" }
  (_, some(loss)) = line.cut_text(" now loses ") else panic("it has no price")
  "-{loss.trim_suffix(" on average.")}"
}

test "each loss that the advice gives is what the debrief then charges" {
  set_time_limit(120s)
  seed = each(1..=40)
  var player = Player.new(u64(seed)), rng = random.new(seed), marks = List<Text>()
  _ = player.press(quick_family.repeat(rng.below(6)) + "o".repeat(rng.below(4)))
  for _ in 0..rng.between(1, 10) {
    _ = player.press(if rng.below(2) == 0 { "t" } else { "{home}{down.repeat(rng.below(40))}" })
    is_unseen = not player.selected_row().contains("paid")
    advice = advice_in(player.press("a"))
    expect advice.any(line => line.starts_with("Highlighted")) == is_unseen
    if is_unseen { marks.push(promised_mark(advice, "Viewing it")) }
    _ = player.press(escape)
    _ = player.press("v")
  }

  last_advice = advice_in(player.press("a"))
  marks.push(promised_mark(last_advice, "Booking"))
  _ = player.press(escape)
  debrief = player.press("b\r{end}")
  for at, mark in marks {
    expect debrief.lines()[4 + at].split_text("││").list()[0].words().last() == mark
  }

  later = "The rest comes from later viewings."
  expect words_of(debrief).contains(later) == last_advice.has(later)
}
