// These tests read judgment and luck off the screen. review.tests checks how they're worked out.
import random
import ./expert
import ./keystrokes {
  down, end, escape, home, left, page_down, page_up, right, shift_tab, up, view_all,
}
import ./player { Player, dollars, last_figure, ledger_words, lines_of, words_of }

// Returns the rows that a search's table should have.
fn expected_rows(reviewed: Review) -> List<Text> {
  known = reviewed.known
  var rows = List<Text>()
  for step in reviewed.steps {
    (house, cost) = match step.move {
      :view(at) => (at, dollars(known.listings[at].fee))
      :book(at) => (at, "book")
    }

    viewing = known.viewings.first_where(seen => seen.house == house) else panic("it's unseen")
    value = known.listings[house].odds.outcome(viewing.grade).value
    mark = if step.loss == 0 { "sound" } else { dollars(-step.loss) }
    rows.push("{known.listings[house].house.name} {cost} {dollars(value)} {mark}")
  }

  rows
}

// Returns the rows of the table on the left, for 0, or on the right, for 1.
fn shown_rows(screen: Str, side: Size) -> List<Text> {
  screen.lines()[4..15]
    .map(line => lines_of(line.split_text("││").list()[side])[0])
    .filter(row => not row.is_empty())
}

test "the debrief shows both searches move by move, and each one's par, judgment and luck" {
  seed = each(1..=24)
  var player = Player.new(u64(seed)), rng = random.new(seed)
  for _ in 0..rng.between(1, 6) { _ = player.press("{down.repeat(rng.between(1, 6))}v") }
  screen = player.press("b{down.repeat(rng.below(2))}\r")
  mine = Review.of(player.state.round.search) else panic("it wasn't booked")
  theirs = Review.of(expert.play(player.state.round.search)) else panic("it wasn't booked")

  lines = lines_of(screen)
  expect lines[0].ends_with(
    "You {dollars(mine.ledger.score)} Expert {dollars(theirs.ledger.score)}"
  )
  expect lines[1].starts_with(debrief_words.verdict(mine.ledger.loss, mine.ledger.luck()))
  expect lines[2..4]
    == ["Your search The expert's search", "House Fee Found Move House Fee Found Move"]
  expect shown_rows(screen, 0) == expected_rows(mine)
  expect shown_rows(screen, 1) == expected_rows(theirs).first_items(11)
  expect lines[20] == "Par Choosing Stopping Luck Score"
  expect lines[21] == "You {ledger_words(mine.ledger)}"
  expect lines[22] == "The expert {ledger_words(theirs.ledger)}"
}

test "a player who makes the expert's moves is flawless, however they turn out" {
  var player = Player.new(u64(each(1..=12)))
  screen = player.copy_expert()
  lines = lines_of(screen)
  expect lines[1].starts_with("Flawless judgment")
  expect shown_rows(screen, 0) == shown_rows(screen, 1)
  expect shown_rows(screen, 0).all(row => row.ends_with(" sound"))
  expect lines[21].trim_prefix("You") == lines[22].trim_prefix("The expert")
}

test "a slip of exactly 50 cents isn't called flawless" {
  // Wren Loft's $10 fee buys a 10% chance of $100 over its cutoff. But the expert would have tried
  // Anchor House first, which 5% of the time is better still. The other moves are the expert's.
  var player = Player.new(11)
  for house in [39, 1, 30, 14, 20, 31] { _ = player.press("{home}{down.repeat(house)}v") }
  screen = player.press("b\r")
  expect shown_rows(screen, 0)[0] == "Wren Loft $10 $420 -$1"
  expect lines_of(screen)[1].starts_with("Good judgment")
}

test "luck is green when it's good and red when it's bad, and so are choosing and stopping" {
  var player = Player.new(u64(each(1..=8)))
  _ = if each(true, false) {
    player.copy_expert()
  } else {
    player.press(each("v{down}vb\r", view_all + "b\r"))
  }

  ledger = player.state.round.debrief?.player.ledger else panic("there's no debrief")

  // Figures of one color share a run.
  colors =
    player.frame().runs()[21].flat_map(run => List.filled(run.text.count("$"), run.style.color))
  expect colors[1] == if ledger.choosing() == 0 { :green } else { :red }
  expect colors[2] == if ledger.stopping() == 0 { :green } else { :red }
  expect colors[3] == if ledger.luck() >= 0 { :green } else { :red }
}

test "booking too soon, and not the best house, is partly choosing and partly stopping" {
  var player = Player.new(11)
  screen = player.press("fv{down}vb{down}\r")
  expect shown_rows(screen, 0)
    == ["Anchor House $10 $670 sound", "Clover Rest $45 $710 -$25", "Anchor House book $670 -$256"]
  expect lines_of(screen)[21] == "You $945 -$65 -$216 -$49 $615"
}

test "stopping at the right time, but not on the best house, is all choosing" {
  var player = Player.new(11)
  screen = player.press("tv".repeat(6) + "b{down}\r")
  expect screen.contains("The right time to stop, but Saltwind Nook was worth $610 more.")
  expect lines_of(screen)[21] == "You $945 -$610 $0 +$360 $695 coached"
}

test "the figures for stopping too soon are made to agree" {
  (choice, ending) = each(
    ("", "The rest comes from later viewings."),
    (down, "Clover Rest was worth $40 more. The rest comes from later viewings."),
  )

  var player = Player.new(11)
  expect words_of(player.press("fv{down}vb{choice}\r"))
    .contains("it would add $100 on average, for a $10 fee. {ending} Par Choosing")
}

test "the explanation of an early booking of the worst house can be read whole" {
  var player = Player.new(u64(each(1..=40)))
  screen = player.press("v{down}".repeat(each(2, 6)) + "b{down.repeat(5)}\r")
  reviewed = player.state.round.debrief?.player else panic("there's no debrief")
  expect words_of(player.press(end))
    .contains(debrief_words.explain(reviewed, reviewed.steps.size - 1))
  expect not screen.contains("…")
}

test "after a booking, the expert's search and both scores are shown" {
  var player = Player.new(each(1, 2, 3))
  theirs = expert.play(player.state.round.search)
  expect not player.press("v").contains("expert's search")
  screen = player.press("b\r")
  expect last_figure(screen, "You ") == dollars(player.found(0) - player.fee(0))
  expect last_figure(screen, "The expert ") == dollars(theirs.score() else panic("unbooked"))
  for viewing in theirs.known.viewings {
    expect screen.contains(theirs.known.listings[viewing.house].house.name)
  }
}

test "the highlighted move is explained in full, in either search" {
  var player = Player.new(each(1, 2, 3))
  screen = player.press("v{down}v{down}vb\r")
  debrief = player.state.round.debrief else panic("there's no debrief")
  row = player.state.round.screen.debrief_rows.player
  expect debrief.player.steps.all(step => step.loss <= debrief.player.steps[row].loss)
  expect words_of(screen).contains(debrief_words.explain(debrief.player, row))
  expect words_of(player.press("{right}{down}")).contains(debrief_words.explain(debrief.expert, 1))
}

test "a search of every house can be reviewed, with nothing cut off" {
  var player = Player.new(each(1, 2, 3))
  expect not player.press(view_all).contains("…")
  expect not player.press("b{down.repeat(39)}").contains("…")
  _ = player.press("\r{home}")
  debrief = player.state.round.debrief else panic("there's no debrief")
  expect debrief.player.steps.size == 41
  for step in 0..41 {
    screen = player.press("")
    expect words_of(screen).contains(debrief_words.explain(debrief.player, step))
    expect not screen.contains("…")
    _ = player.press(down)
  }
}

// The ways to take the debrief off the screen or cover it, and then come back.
type Detour = help | small_window | question | question_over_help | small_window_over_question

// Returns the screen afterward.
fn Player.go_on(edit self, detour: Detour) -> Text {
  match detour {
    :help => for key in ["?", escape] { _ = @press(key) }
    :small_window => @shrink_and_restore(79, 24)
    :question => for key in ["q", escape] { _ = @press(key) }
    :question_over_help => for key in ["?", "q", escape, " "] { _ = @press(key) }
    :small_window_over_question => {
      _ = @press("q")
      @shrink_and_restore(79, 24)
      _ = @press(escape)
    }
  }

  @press("")
}

test "the expert's move is still highlighted after the help or a small window" {
  var player = Player.new(11)
  _ = player.press("vb\r{right}{down}")
  screen = player.go_on(each(:help, :small_window))
  expect player.selected_row().starts_with("Wren Loft")
  expect screen.contains("Sound. Wren Loft had a cutoff of $1,060.")
  _ = player.press(down)
  expect player.selected_row().starts_with("Rowan Nook")
  _ = player.press("nvb\r")
  expect player.selected_row().contains(" book ") and player.session.focused_name() == "player"
}

test "a click highlights and explains one of the expert's moves, which stays through the help" {
  var player = Player.new(11)
  _ = player.press("vb\r")
  screen = player.click(row: 7, column: 50)
  expect player.selected_row().starts_with("Rowan Nook")
  expect lines_of(screen)[16].starts_with("Sound. Rowan Nook had a cutoff of $1,050.")
  expect player.press("??") == screen and player.selected_row().starts_with("Rowan Nook")
}

// The keys that move the highlight.
const moves: List<Text> = [down, up, right, left, "\t", shift_tab, home, end, page_up, page_down]

// Returns the highlighted row and its explanation.
fn Player.place(edit self) -> (Text, List<Text>) { (@selected_row(), lines_of(@press(""))[16..20]) }

test "no detour changes my place in a debrief, nor where the next key goes" (seed: u64) {
  set_time_limit(120s)
  var steady = Player.new(seed), rng = random.new(seed)
  _ = steady.press("v{down}".repeat(rng.between(1, 20)) + "b\r")
  var roaming = copy steady
  for _ in 0..12 {
    _ = roaming.go_on(rng.choice(Detour.all) else panic("there are detours"))
    expect roaming.place() == steady.place() and roaming.state == steady.state

    key = rng.choice(moves) else panic("there are moves")
    _ = roaming.press(key)
    _ = steady.press(key)
    expect roaming.place() == steady.place() and roaming.state == steady.state
  }
}

test "each new debrief opens on my worst move, wherever I left the last one" {
  var player = Player.new(11)
  _ = player.press("vb\r{right}{down}")
  _ = player.go_on(each(Detour.all))
  keys: List<Text> = ["n", "v", down, "v", "b", "\r"]
  for run in each(keys, [keys.join("")]) { _ = player.press(run) }
  mine = player.state.round.debrief?.player else panic("there's no debrief")
  worst = mine.steps.find_max_by(step => step.loss) else panic("a booking is a step")
  expect player.session.focused_name() == "player"
  expect words_of(player.selected_row()) == expected_rows(mine)[worst]
  expect words_of(player.press("")).contains(debrief_words.explain(mine, worst))
}

test "keys that arrive together leave me in the same place as they do slowly" (seed: u64) {
  set_time_limit(120s)
  var slow = Player.new(seed), rng = random.new(seed), typed = ""
  _ = slow.press("v{down}vb\r")
  var quick = copy slow
  choices = moves + ["??", "q{escape}"]
  for _ in 0..rng.between(1, 12) {
    keys = rng.choice(choices) else panic("there are keys")
    _ = slow.press(keys)
    typed.add(keys)
  }

  _ = quick.press(typed)
  expect quick.place() == slow.place() and quick.state == slow.state
}
