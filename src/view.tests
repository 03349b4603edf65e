// These tests check windows of other sizes. Each screen's own tests are beside it.
import ./keystrokes { down, quick_season, routes_to_each_screen }
import ./player { Player }

test "a small window pauses the game" {
  var player = Player.new(1)
  (columns, rows) = each((79, 24), (80, 23))
  expect player.resize(columns, rows, keys: "v").contains("Make the window")
  expect player.resize(80, 24).contains("Nothing viewed yet")
}

test "a screen of any size can be drawn" (columns: u8, rows: u8) {
  var player = Player.new(1)
  _ = player.press(each("", "?", "vt", "v{down}a", "vb", "vb\r", quick_season))
  _ = player.resize(Int(columns), Int(rows))
}

test "in a small window, only quitting works, and the game then goes on from where it was" {
  var start = Player.new(1)
  screen = start.press(each(routes_to_each_screen))
  size = each((79, 24), (80, 23))
  for event in start.events_and_characters() {
    var player = copy start
    player.session.resize(size)  // The event comes before the window is drawn again.
    expect player.send(event).text().contains("Make the window")
    expect player.session.has_quit() == (event == :key(:char('q'), :plain))
    if not player.session.has_quit() { expect player.resize(80, 24) == screen }
  }
}
