import random
import ./player { Player }
import ./review { Ledger }

fn line_for(families: Size, coached: Size, loss: Size = 0) -> Text {
  (player, rival) = (Ledger { loss, score: -1135 }, Ledger { score: 6010 })
  of(Summary { seed: 4821, families, coached, player, expert: rival })
}

test "a result has a rank only with all six families housed" {
  expect line_for(5, 0) == "Seed 4821, 5 of 6 families: me -$1,135, the expert $6,010."
  expect line_for(6, 0)
    == "Seed 4821, 6 of 6 families: me -$1,135, the expert $6,010. My rank: the expert's equal."
}

test "a coached result says so, with or without a rank" {
  expect line_for(1, 1)
    == "Seed 4821, 1 of 6 families: me -$1,135, the expert $6,010. With coaching for 1 of 1 family."
  expect line_for(2, 1)
    == "Seed 4821, 2 of 6 families: me -$1,135, the expert $6,010. With coaching for 1 of 2 families."
  expect line_for(6, 2, loss: 1201)
    == "Seed 4821, 6 of 6 families: me -$1,135, the expert $6,010. My rank, with coaching for 2 of 6 families: tourist."
}

test "whatever is pressed or clicked, each season's line has its seed and its last title bar" {
  set_time_limit(120s)
  seed = each(1, 2, 3)
  var player = Player.new(u64(seed)), rng = random.new(seed), earlier = List<Text>()
  var latest = List<Text>(), families = 0
  while earlier.size < 2 {
    (was_over, was_booked) = (player.state.is_over(), player.state.round.search.booked is not none)
    title = player.send(player.random_event(edit rng)).text().lines()[0]
    if was_over and not player.state.is_over() {
      earlier.append(latest)
      (latest, families) = ([], 0)
    }

    if not was_booked and player.state.round.search.booked is not none { families += 1 }
    if families > 0 {
      [_, mine, _, theirs] = title.words().list().last_items(4) else panic("there's no title")
      scores = "me {mine}, the expert {theirs}."
      latest = ["Seed {seed + earlier.size}, {families} of 6 families: {scores}"]
    }

    lines = player.state.results().map(season => of(season))
    expect lines.map(line => "{line.cut('.').0}.") == earlier + latest
  }
}
