import ./review { Ledger }

fn line_for(families: Size, coached: Size, loss: Size = 0) -> Text {
  (player, rival) = (Ledger { loss, score: -1135 }, Ledger { score: 6010 })
  of(Summary { seed: 4821, families, coached, player, expert: rival })
}

test "a result has a rank only with all six families housed" {
  expect line_for(5, 0) == "Seed 4821, 5 of 6 families: me -$1,135, the expert $6,010."
  expect line_for(6, 0)
    == "Seed 4821, 6 of 6 families: me -$1,135, the expert $6,010. My rank: the expert's equal."
}

test "a coached result says so, with or without a rank" {
  expect line_for(1, 1)
    == "Seed 4821, 1 of 6 families: me -$1,135, the expert $6,010. With coaching for 1 of 1 family."
  expect line_for(2, 1)
    == "Seed 4821, 2 of 6 families: me -$1,135, the expert $6,010. With coaching for 1 of 2 families."
  expect line_for(6, 2, loss: 1201)
    == "Seed 4821, 6 of 6 families: me -$1,135, the expert $6,010. My rank, with coaching for 2 of 6 families: tourist."
}
