fn worth(sleeps: Size, features: [Feature]) -> Int {
  guests = family("Testers", 4, [:dogs], [:pool, :sea], "")
  guests.worth_of(House { name: "", sleeps, features, kind: :managed }, 900)
}

test "each wish adds to a house's worth, and other features don't" {
  expect worth(4, [:dogs]) == 900
  expect worth(9, [:dogs, :wifi]) == 900
  expect worth(4, [:dogs, :pool]) == 970
  expect worth(4, [:dogs, :pool, :sea]) == 1040
}

test "each missed need takes away a third" {
  expect worth(3, [:dogs]) == 600
  expect worth(4, []) == 600
  expect worth(3, []) == 400
}
