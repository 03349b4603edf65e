import ./player { Player, lines_of, words_of }

test "every word of the help can be read in any window that's large enough" {
  var player = Player.new(1)
  screen = player.resize(each(80, 81, 96), each(24..=32), keys: "?")
  for (title, text) in topics + keys {
    expect words_of(screen).contains(words_of("{title} {text}"))
  }

  expect lines_of(screen).last() == "space play q quit"
}

test "the search screen lists all of its keys, with the coach's" {
  var player = Player.new(1)
  expect lines_of(player.press("tvt"))[23]
    == "f fit needs c clear o order v view b book t tip a advice ? help q quit"
}
