// These tests read the figures that a player decides by off the screen. They work out what to
// expect from the listings and the viewings alone, with none of the screens' helpers.
import random
import extra/tui
import ./findings { finding }
import ./keystrokes { down, quick_family }
import ./knowledge { Viewing }
import ./listing { Odds, Outcome }
import ./player { Player, dollars, lines_of, words_of }

fn outcomes(entry: Listing) -> List<(Text, Grade, Outcome)> {
  Odds { poor, fair, great } = entry.odds
  [("Poor", :poor, poor), ("Fair", :fair, fair), ("Great", :great, great)]
}

pub fn worth(known: Knowledge, viewing: Viewing) -> Int {
  outcomes(known.listings[viewing.house])[Int(viewing.grade)].2.value
}

pub fn paid(known: Knowledge) -> Int { known.viewings.sum(seen => known.listings[seen.house].fee) }

pub fn best_first(known: Knowledge) -> List<Viewing> {
  known.viewings.sorted_by(viewing => -worth(known, viewing))
}

fn found(known: Knowledge, house: Size) -> Grade? {
  known.viewings.first_where(viewing => viewing.house == house)?.grade
}

const features: List<(Feature, Text, Text)> = [
  (:dogs, "d", "dogs"),
  (:level, "l", "level"),
  (:pool, "p", "pool"),
  (:sea, "s", "sea view"),
  (:wifi, "w", "Wi-Fi"),
]

fn titles(listed: [Feature]) -> Text { listed.map(feature => features[Int(feature)].2).join(", ") }

fn expected_row(known: Knowledge, house: Size) -> Text {
  entry = known.listings[house]
  grade = found(known, house)
  mark = if grade is none { "" } else if best_first(known)[0].house == house { "★" } else { "✓" }
  letters = features.map(each => if entry.house.features.has(each.0) { each.1 } else { "·" })
  fee = if grade is none { dollars(entry.fee) } else { "paid" }
  odds = outcomes(entry).map(((_, its_grade, outcome)) => {
    if grade is none {
      "{dollars(outcome.value)} {outcome.percent}%"
    } else if grade == its_grade {
      "{dollars(outcome.value)} ✓"
    } else {
      "-"
    }
  })

  words_of(
    "{mark} {entry.house.name} {entry.house.sleeps} {letters.join("")} {fee} {odds.join(" ")}"
  )
}

fn expected_fit(guests: Family, entry: Listing) -> Text {
  missed = guests.needs.count(need => not entry.house.features.has(need))
    + Int(entry.house.sleeps < guests.party)
  met = guests.wishes.count(wish => entry.house.features.has(wish))
  match (missed, met) {
    (0, 0) => "Fits"
    (0, 1) => "Fits, with 1 wish"
    (0, _) => "Fits, with {met} wishes"
    (1, _) => "Misses 1 need"
    else => "Misses {missed} needs"
  }
}

fn expected_panel(guests: Family, known: Knowledge, house: Size) -> List<Text> {
  entry = known.listings[house]
  grade = found(known, house)
  has = if entry.house.features.is_empty() { "" } else { " · {titles(entry.house.features)}" }
  var lines: List<Text> = [
    "{entry.house.name} · sleeps {entry.house.sleeps}{has}",
    "{entry.house.kind.blurb} {expected_fit(guests, entry)}",
  ]

  for (title, its_grade, outcome) in outcomes(entry).reversed() {
    bar = if grade is none {
      "■".repeat(outcome.percent / 5)
    } else if grade == its_grade {
      "◀ you found"
    } else {
      ""
    }

    story = finding(entry.house.kind, its_grade)
    lines.push(words_of("{title} {dollars(outcome.value)} {outcome.percent}% {bar} {story}"))
  }

  lines
}

fn expected_standing(known: Knowledge) -> Text {
  best = best_first(known).first()
    else return "Nothing viewed yet. You have to view a house before you book it."
  (name, value, fees) = (known.listings[best.house].house.name, worth(known, best), paid(known))
  "★ {name} {dollars(value)} - fees {dollars(fees)} = {dollars(value - fees)} if you stop now"
}

fn Player.expect_highlighted(edit self, house: Size) {
  lines = lines_of(@press(""))
  (guests, known) = (@state.round.guests, @state.round.search.known)
  needs = "room for {guests.party}, {titles(guests.needs)}"
  expect lines[2] == "Need {needs.trim_suffix(", ")} Wish for {titles(guests.wishes)}"
  expect lines[4].ends_with(" of 40 houses Sleeps Has Fee Poor Fair Great")
  expect lines[16..21] == expected_panel(guests, known, house)
  expect lines[22] == expected_standing(known)
  row = expected_row(known, house)
  expect words_of(@selected_row()) == row
}

test "every figure in a house's row and panel is right, before its viewing and after" {
  seed = each(1..=6)
  var player = Player.new(u64(seed)), rng = random.new(seed)
  _ = player.press(quick_family.repeat(seed - 1))
  for house in 0..40 {
    player.expect_highlighted(house)
    if rng.below(3) == 0 {
      _ = player.press("v")
      expect player.state.round.search.known.viewings.last()?.house == house
      player.expect_highlighted(house)
    }

    _ = player.press(down)
  }
}

test "in a filtered or sorted list, the row, the panel and the viewing are of the same house" {
  var player = Player.new(1)
  _ = player.press("{each("", "f", "p")}{"o".repeat(each(0..4))}")
  round = copy player.state.round
  for house in round.shortlist.houses(round.guests, round.search.known).first_items(3) {
    player.expect_highlighted(house)
    _ = player.press("v{down}")
    expect player.state.round.search.known.viewings.last()?.house == house
  }
}

test "a great outcome is green, a fair one yellow and a poor one red" {
  (line, color) = each((18, tui.Color.green), (19, :yellow), (20, :red))
  var player = Player.new(1)
  expect player.frame().runs()[line].first_where(run => run.text.contains("$"))?.style.color
    == color
}

test "a click highlights a house without viewing it" {
  var player = Player.new(11)
  expect player.click(row: 8, column: 10).contains("Nothing viewed yet")
  expect player.selected_row().trim().starts_with("Beacon House")
  expect player.press("v").contains("★ Beacon House $420 - fees $65 = $355 if you stop now")
}

test "each row shows a house's fee and all of its odds" {
  var player = Player.new(1)
  _ = player.press(down)
  entry = player.state.round.search.known.listings[1]
  row = player.selected_row().replace(",", "").words().list().join(" ")
  Odds { poor, fair, great } = entry.odds
  expect row.starts_with(entry.house.name)
  expect row.ends_with(
    "${entry.fee} ${poor.value} {poor.percent}% ${fair.value} {fair.percent}% ${great.value} {great.percent}%"
  )
}

test "a viewing shows what was found, and is charged once" {
  var player = Player.new(1)
  expect not player.press("").contains("you found")
  screen = player.press("vv\r")
  expect screen.contains("you found")
  expect screen.contains(
    "{dollars(player.found(0))} - fees {dollars(player.fee(0))} = {dollars(player.found(0) - player.fee(0))}"
  )
}

test "the screen says what the family needs, and whether the highlighted house has it" {
  var player = Player.new(1)
  guests = copy player.state.round.guests
  expect player.press("").contains("The {guests.name}")
  for entry in copy player.state.round.search.known.listings {
    screen = player.press("")
    expect screen.contains("Need room for {guests.party}")
    expect screen.contains("Misses") == (guests.missed_needs(entry.house) > 0)
    _ = player.press(down)
  }
}

test "the search screen lists all of its keys, with the coach's" {
  var player = Player.new(1)
  expect lines_of(player.press("tvt"))[23]
    == "f fit needs c clear o order v view b book t tip a advice ? help q quit"
}
