// These tests play the game by its keys, with no terminal.
import random
import extra/tui
import ./keystrokes { down, escape, home, quick_family, view_all }
import ./player { Player, dollars, words_of }
import ./result_line

test "the title bar is one unbroken band, which a wide window doesn't stretch" {
  var player = Player.new(1)
  _ = player.resize(200, 40)
  band = player.frame().runs()[0].filter(run => run.style == look.banner)
  expect tui.row_width(band) == 96
}

// Returns this round's score, or 0 before a booking.
fn score_so_far(state: Game) -> Int {
  known = state.round.search.known
  booked = state.round.search.booked else return 0
  var score: Int = known.listings[booked.house].odds.outcome(booked.grade).value
  for house, entry in known.listings {
    if known.has_viewed(house) { score -= entry.fee }
  }

  score
}

test "whatever is pressed or clicked, the total is the booked values less the fees" {
  seed = each(1, 2, 3, 4, 5)
  var player = Player.new(u64(seed)), rng = random.new(seed), earlier = 0
  var has_asked = false, whose = "You"
  while not player.state.is_over() {
    before = copy player.state
    event = player.random_event(edit rng)
    screen = player.send(event).text()

    if player.state.past.size > before.past.size { earlier += score_so_far(before) }
    total = earlier + if player.state.is_over() { 0 } else { score_so_far(player.state) }
    if event is :key(:char('t' | 'a'), _) { has_asked = true }
    if has_asked and player.state.round.search.booked is not none { whose = "Coached" }
    expect screen.contains("{whose} {dollars(total)}  Expert")
  }
}

// Types the keys, and returns the title bar.
fn Player.title(edit self, keys: Str) -> Text { @press(keys).lines()[0].trim() }

test "the title bar says Coached from a coached family's booking to the end of that season" {
  var player = Player.new(11)
  expect player.title("tv").ends_with(" You $0  Expert $0")
  for keys in ["b\r", "n", "?"] {
    expect player.title(keys).ends_with(" Coached $660  Expert $1,305")
  }

  expect player.title(" " + quick_family.repeat(5)).ends_with(" Coached $1,380  Expert $6,010")
  expect player.title("p").ends_with(" You $0  Expert $0")
}

test "a family that I'm still searching for doesn't mark the title bar" {
  var player = Player.new(11)
  expect player.title("{quick_family}t").ends_with(" You $430  Expert $1,305")
  expect player.title("vb\r").ends_with(" Coached $625  Expert $2,615")
  expect player.state.results().map(season => result_line.of(season))
    == ["Seed 11, 2 of 6 families: me $625, the expert $2,615. With coaching for 1 of 2 families."]
}

test "the title bar is whole at 80 columns, even with a coached loss of five figures" {
  (choice, total) = each(("", "-$5,720"), (down.repeat(39), "-$10,580"))
  family = view_all + "b{choice}\r"
  var player = Player.new(11)
  expect words_of(player.title("t{home}{family}" + "n{family}".repeat(3)))
    == "ONE MORE VIEWING Family 4 of 6 · high season Coached {total} Expert $4,440"
}

test "on every screen, the total is marked exactly if it has a coached family, as its line is" {
  (helped, asking) = (each(0..6), each("t", "a{escape}"))
  var player = Player.new(11)
  for season in 0..2 {
    var is_coached = false
    for family in 0..6 {
      is_helped = season == 0 and family == helped
      if is_helped { _ = player.press(asking) }
      for keys in ["v", "b", "\r", "?", " ", "q", escape, "n", "?", " "] {
        if is_helped and keys == "\r" { is_coached = true }
        expect player.title(keys).contains(if is_coached { " Coached " } else { " You " })
        line = player.state.results().get(season).map(each => result_line.of(each))
        expect (line else "").contains("coaching") == is_coached
      }
    }

    _ = player.press("p")
  }
}
