import ./family

fn guests_for(seed: u64) -> Family { family.cast[seed % u64(family.cast.size)] }

fn catalog_for(seed: u64) -> List<Listing> {
  var rng = random.new(seed)
  generate(guests_for(seed), edit rng)
}

test "a catalog has forty houses, each with its own name" (seed: u64) {
  expect Set.of(catalog_for(seed).map(entry => entry.house.name)).size == 40
}

test "every viewing costs something, and every house is a gamble" (seed: u64) {
  for entry in catalog_for(seed) {
    expect entry.fee > 0
    expect entry.odds.poor.value < entry.odds.fair.value < entry.odds.great.value
  }
}

test "the seed decides the catalog" {
  expect catalog_for(1) == catalog_for(1)
  expect catalog_for(1) != catalog_for(11)
}

test "every family has several houses that meet its needs" (seed: u64) {
  expect catalog_for(seed).count(entry => guests_for(seed).missed_needs(entry.house) == 0) >= 6
}
