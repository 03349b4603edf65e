// These tests play the game by its keys, with no terminal.
import ./keystrokes { down, escape }
import ./player { Player, dollars, words_of }
import ./search_screen { best_first, paid, worth }

test "there's nothing to book before a viewing" {
  var player = Player.new(1)
  expect not player.press("b").contains("Book which")
}

test "booking offers the best house first, but any that was viewed will do" {
  var player = Player.new(1)
  choice = each(0, 1)
  _ = player.press("v{down}vb{down.repeat(choice)}\r")
  values = [player.found(0), player.found(1)].sorted().reversed()
  expect values[0] != values[1]
  expect player.state.round.search.score() == values[choice] - player.fee(0) - player.fee(1)
}

test "a house that misses a need may be booked" {
  var player = Player.new(1)
  expect player.press("v").contains("Misses 1 need")
  expect player.press("b\r").contains("have their keys")
}

test "Esc closes the booking dialog for one more viewing" {
  var player = Player.new(1)
  expect player.press("vb").contains("Book which")
  expect player.press("?d").contains("40 of 40") and not player.session.has_quit()
  _ = player.press(escape)
  _ = player.press("{down}v")
  expect player.state.round.search.known.viewings.size == 2
    and player.state.round.search.booked is none
}

test "the booking dialog shows each house's worth, and the score that booking it then gives" {
  var start = Player.new(u64(each(1, 2, 3)))
  viewings = each(1, 4, 40)
  _ = start.press("v{down}".repeat(viewings) + "b")
  known = copy start.state.round.search.known
  expect known.viewings.size == viewings
  for viewing in best_first(known) {
    (name, value) = (known.listings[viewing.house].house.name, worth(known, viewing))
    score = value - paid(known)
    expect start.press("").contains("Book which house?")
    expect words_of(ui.highlighted_text(start.frame()))
      .contains("{name} worth {dollars(value)} scores {dollars(score)}")

    var player = copy start
    expect player.press("\r").contains("You {dollars(score)}  Expert")
    expect player.state.round.search.booked == viewing
    _ = start.press(down)
  }
}
