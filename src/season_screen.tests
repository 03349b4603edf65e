import ./game { after_season }
import ./keystrokes { down, end, home, quick_season }
import ./player { Player, dollars, last_figure, ledger_words, lines_of, words_of }
import ./result_line
import ./review { Ledger }

fn total(parts: [Ledger]) -> Ledger {
  Ledger {
    par: parts.sum(part => part.par),
    loss: parts.sum(part => part.loss),
    too_soon: parts.sum(part => part.too_soon),
    too_late: parts.sum(part => part.too_late),
    score: parts.sum(part => part.score),
  }
}

test "the title bar and the last screen add up the debriefs of a season" {
  var player = Player.new(u64(each(1, 2, 3)))
  var mine = List<Ledger>()
  var theirs = List<Ledger>()
  var rows = List<Text>()
  var scores = "You $0 Expert $0"
  for number in 0..6 {
    expect lines_of(player.press(""))[0].ends_with(scores)
    screen = if number % 3 == 1 { player.copy_expert() } else { player.press("v{down}vb\r") }
    debrief = player.state.round.debrief else panic("there's no debrief")
    mine.push(debrief.player.ledger)
    theirs.push(debrief.expert.ledger)
    rows.push("The {player.state.round.guests.name} {ledger_words(debrief.player.ledger)}")
    scores = "You {dollars(total(mine).score)} Expert {dollars(total(theirs).score)}"
    expect lines_of(screen)[0].ends_with(scores)
    _ = player.press("n")
  }

  screen = player.press("")
  lines = lines_of(screen)
  expect lines[0].ends_with("End of the season {scores}")
  expect lines[4] == "Par Choosing Stopping Luck Score" and lines[5..11] == rows
  expect lines[12] == "You {ledger_words(total(mine))}"
  expect lines[13] == "The expert {ledger_words(total(theirs))}"
  expect words_of(screen).contains(season_words.comparison(total(mine), total(theirs)))
}

test "a season of booking the first house says to work on stopping" {
  var player = Player.new(11)
  lines = lines_of(player.press(quick_season))
  expect lines[5] == "The Moreaus $945 -$30 -$485 $0 $430"
  expect lines[12] == "You $5,741 -$246 -$4,260 -$85 $1,150"
  expect lines.has("Work on your stopping: too soon cost $4,260, too late $0.")
  expect lines.has("Your rank, on judgment alone: tourist.")
  expect lines.has("To play these houses again, start with --seed 11")
}

test "a season of booking the worst house says to work on choosing, and the help comes back to it" {
  var player = Player.new(11)
  screen = player.press(("tv".repeat(4) + "b{end}\rn").repeat(6))
  expect lines_of(screen)[12] == "You $5,741 -$3,720 -$841 -$150 $1,030"
  expect screen.contains("Work on your choosing: it cost $3,720.")
  expect player.press("?p").contains("The job") and player.state.seed == 11
  expect player.press(" ") == screen
}

test "a flawless season has nothing to work on" {
  var player = Player.new(11)
  for _ in 0..6 {
    _ = player.copy_expert()
    _ = player.press("n")
  }

  screen = player.press("")
  expect screen.contains("the expert's equal") and not screen.contains("Work on")
}

test "just the coached families are marked, even if the tip is ignored, and so is the rank" {
  helped: List<Int> = each([], [0], [5], [1, 2, 4], [0, 1, 2, 3, 4, 5])
  var player = Player.new(11), unaided = Player.new(11)
  for number in 0..6 {
    expect not player.press("").contains("coached")
    if helped.has(number) { _ = player.press("t") }
    expect player.press("{home}vb").contains("coached") == helped.has(number)
    mark = if helped.has(number) { " coached" } else { "" }
    var debrief = lines_of(unaided.press("vb\r"))
    debrief[21] += mark
    if helped.any(family => family <= number) { debrief[0] = debrief[0].replace("You", "Coached") }
    expect lines_of(player.press("\r")) == debrief
    _ = player.press("n")
    _ = unaided.press("n")
  }

  var summary = lines_of(unaided.press(""))
  expect not summary.any(line => line.contains("coach"))
  for number in helped { summary[5 + number] += " coached" }
  if not helped.is_empty() {
    summary[0] = summary[0].replace("You", "Coached")
    summary[19] = "Your rank, with coaching for {helped.size} of 6 families: tourist."
  }

  expect lines_of(player.press("")) == summary
  expect not player.press("p").contains("coached")
  expect not player.press(quick_season).contains("coach")
}

test "following ten tips for each family is good choosing and late stopping" {
  var player = Player.new(11)
  screen = player.press(("tv".repeat(10) + "b\rn").repeat(6))
  expect lines_of(screen)[12].ends_with(" $4,070") and not screen.contains("…")
  expect screen.contains("Work on your stopping: too soon cost $0, too late $1,625.")
}

test "a season is ranked by its loss for each family, whatever the luck" {
  (loss, judgment, rank) = each(
    (0, "Flawless", "the expert's equal"),
    (1, "Good", "head of lettings"),
    (6 * 30, "Good", "head of lettings"),
    (6 * 30 + 1, "Shaky", "trusted agent"),
    (6 * 100, "Shaky", "trusted agent"),
    (6 * 100 + 1, "Poor", "keeper of the keys"),
    (6 * 200, "Poor", "keeper of the keys"),
    (6 * 200 + 1, "Poor", "tourist"),
  )

  var player = after_season(loss, each(-2000, 0, 2000))
  screen = player.press("")
  expect screen.contains("{judgment} judgment,") and screen.contains("judgment alone: {rank}.")
  expect result_line.of(player.state.results()[0]).ends_with(" My rank: {rank}.")
}

test "a season's luck is ordinary within $50 a family, and no further" {
  (luck, word) = each((-301, "bad"), (-300, "ordinary"), (300, "ordinary"), (301, "good"))
  var player = after_season(each(0, 900), luck)
  expect player.press("").contains("judgment, {word} luck.")
}

test "a season can be played to its end, and another begun" {
  var player = Player.new(1), total = 0
  for number in 1..=6 {
    expect player.press("n").contains("Family {number} of 6")
    screen = player.press("vb\r\r")
    total += player.found(0) - player.fee(0)
    expect screen.contains("You {dollars(total)}  Expert")
  }

  screen = player.press("nn")
  expect screen.contains("Your rank") and last_figure(screen, "You  ") == dollars(total)
  expect player.press("p").contains("Family 1 of 6") and player.state.seed == 2
}

test "another season has the next seed's houses, and 0 follows the largest" {
  (seed, next) = each((u64(7), u64(8)), (u64.max_value(), u64(0)))
  var player = Player.new(seed)
  expect player.press(quick_season).contains("--seed {seed}")
  expect player.press("p").contains("You $0  Expert $0")
  expect player.state.seed == next and player.state.round.search == Game.new(next).round.search
}
