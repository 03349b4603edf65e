fn catalog_for(seed: u64) -> List<Listing> {
  var rng = random.new(seed)
  generate(edit rng)
}

test "a catalog has forty houses, each with its own name" (seed: u64) {
  expect Set.of(catalog_for(seed).map(entry => entry.house.name)).size == 40
}

test "every viewing costs something, and every house is a gamble" (seed: u64) {
  for entry in catalog_for(seed) {
    expect entry.fee > 0
    expect entry.odds.poor.value < entry.odds.fair.value < entry.odds.great.value
  }
}

test "the seed decides the catalog" {
  expect catalog_for(1) == catalog_for(1)
  expect catalog_for(1) != catalog_for(2)
}
