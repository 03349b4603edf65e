// These tests play the game by its keys, with no terminal.
import ./keystrokes { down, end, escape, home, quick_family, quick_season, view_all }
import ./model
import ./player { Player, lines_of }

test "a tip highlights a house for free, and shows until the next viewing" {
  var player = Player.new(11)
  expect not player.press("").contains("coached")
  screen = player.press("t")
  expect player.selected_row().trim().starts_with("Anchor House")
  expect screen.contains("If you look on, try Anchor House.") and screen.contains("coached")
  expect screen.contains("Nothing viewed yet") and not player.state.is_under_way()

  var quitter = copy player
  _ = quitter.press("q")
  expect quitter.session.has_quit()

  standing = "★ Anchor House $670 - fees $10 = $660 if you stop now"
  viewed = player.press("v")
  expect viewed.contains(standing) and viewed.contains("coached")
  expect not viewed.contains("If you look on") and not viewed.contains("Wren Loft")

  again = player.press("t")
  expect again.contains("If you look on, try Wren Loft.") and again.contains(standing)
  expect player.selected_row().trim().starts_with("Wren Loft")
}

test "a tip clears the filters only if they hide its house, and keeps the order" {
  (keys, count, filters, order) = each(
    ("dot", "40 of 40", 0, "average"),
    ("fudot", "40 of 40", 0, "average"),
    ("dlpswt", "40 of 40", 0, "name"),
    ("ft", "11 of 40", 3, "name"),
  )

  var player = Player.new(11)
  screen = player.press(keys)
  expect screen.contains("{count} houses") and screen.count("●") == filters
  expect screen.contains("by {order}\n")
  expect player.selected_row().trim().starts_with("Anchor House")
}

test "a tip stays through anything but a new viewing or a booking" {
  var player = Player.new(11)
  _ = player.press("tvt")
  for keys in ["{home}{down}v", "\r", "d", "o", "b", escape, "a", escape, "??", "q{escape}"] {
    expect player.press(keys).contains("If you look on, try Wren Loft.")
  }

  expect not player.press("b\r").contains("If you look on")
  expect not player.press("n").contains("If you look on")
}

test "a tip's house stays in view when its line takes the table's last row" {
  var player = Player.new(11)
  _ = player.press("tv{end}")
  expect player.selected_row().trim().starts_with("Wren Loft")
  _ = player.press("t")
  expect player.selected_row().trim().starts_with("Wren Loft")
}

test "tips go through every house in the planner's order, whatever the list shows" {
  seed = each(1..=8)
  var player = Player.new(u64(seed))
  _ = player.press(quick_family.repeat(seed % 6) + "o".repeat(seed))
  for entry in model.plan(player.state.round.search.known.listings) {
    screen = player.press("fut")
    expect lines_of(screen).has("If you look on, try {entry.house.name}.")
    expect player.selected_row().trim().starts_with(entry.house.name) and not screen.contains("…")
    _ = player.press("v")
  }

  expect player.press("t").contains("Nothing is left to view.")
}

test "with every house viewed, a tip changes no highlight or filter, but is still coaching" {
  var player = Player.new(11)
  _ = player.press(quick_family + home + view_all + each("", "f{down}{down}", "dlpsw"))
  before = copy player.state.round
  screen = player.press("t")
  expect screen.contains("Nothing is left to view.") and screen.contains("coached")
  expect player.state.round.screen.selected == before.screen.selected
  expect player.state.round.shortlist == before.shortlist
}

test "the coach's keys do nothing in the booking dialog, or on any other screen" {
  var player = Player.new(11)
  screen = player.press(each("vb", "vb\r", "?", "v?", "vq", quick_season))
  before = copy player.state
  expect player.press(each("t", "a")) == screen and player.state == before
}
