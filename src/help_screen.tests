import ./player { Player, lines_of, words_of }

test "every word of the help can be read in any window that's large enough" {
  var player = Player.new(1)
  screen = player.resize(each(80, 81, 96), each(24..=32), keys: "?")
  for (title, text) in topics + keys {
    expect words_of(screen).contains(words_of("{title} {text}"))
  }

  expect lines_of(screen).last() == "space play q quit"
}

test "the help fits the screen, and no key pays for a viewing behind it" {
  var player = Player.new(1)
  screen = player.press("?v\r")
  expect screen.contains("change the order") and not screen.contains("…")
  expect player.press(" ").contains("Nothing viewed yet")
}
