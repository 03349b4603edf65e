// These tests play the game by its keys, with no terminal.
import ./game { Game }
import ./keystrokes { down, quick_family }
import ./player { Player }

test "filters and orders are free" (choices: List<u8>) {
  var player = Player.new(1)
  _ = player.press("v")
  before = copy player.state.round.search.known
  keys = "rdlpswufco".char_list()
  for choice in choices.first_items(30) { _ = player.press("{keys[choice % keys.size]}") }
  expect player.state.round.search.known == before
}

test "a filter's key narrows the list, and v views the house that's then at the top" {
  var player = Player.new(1)
  listings = copy player.state.round.search.known.listings
  (key, feature) = each(('d', Feature.dogs), ('l', :level), ('p', :pool), ('s', :sea), ('w', :wifi))
  screen = player.press("{down}{down}{key}v")
  expect screen.contains("● {feature.name}")
  expect screen.contains("{listings.count(entry => entry.house.features.has(feature))} of 40")
  expect player.state.round.search.known.viewings[0].house
    == listings.find_where(entry => entry.house.features.has(feature))
}

test "r, u, f, c and o do what the help says" {
  var player = Player.new(1)
  expect player.state.round.guests.needs == [:level]
  (keys, filters, order): (Text, List<Filter>, Text) = each(
    ("r", [:room], "name"),
    ("u", [:upside], "name"),
    ("pf", [:room, :has(:level)], "name"),
    ("ofuc", [], "average"),
    ("oo", [], "best case"),
    ("ooo", [], "fee"),
  )

  screen = player.press(keys)
  expect screen.contains("by {order}\n") and screen.count("●") == filters.size
  expect player.state.round.shortlist.filters == Set.of(filters)
}

test "filters, the order and the highlight start afresh for each family" {
  var player = Player.new(1)
  screen = player.press("uoo{down}{down}{quick_family}")
  expect screen.contains("Family 2 of 6") and screen.contains("40 of 40")
  expect player.state.round.shortlist == Shortlist.new()
  expect player.selected_row().contains(player.state.round.search.known.listings[0].house.name)
}

test "there's nothing to view when the filters leave no house" {
  var seed: u64 = 1
  while Game.new(seed).round.search.known.listings.any(entry => entry.house.features.size == 5) {
    seed += 1
  }

  var player = Player.new(seed)
  expect player.press("rdlpswv").contains("No house passes")
  expect player.state.round.search.known.viewings.is_empty()
  expect player.press("c").contains("40 of 40")
}

test "the highlight stays on a house when its viewing shortens the list" {
  var player = Player.new(1)
  row = each(0..10)
  _ = player.press("u{down.repeat(row)}v")
  expect player.selected_row().starts_with("★")
}
