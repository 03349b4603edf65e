import ./house { House }
import ./knowledge { Viewing }
import ./samples { offer }

const guests = Family { name: "Testers", party: 4, needs: [:dogs], wishes: [:pool], request: "" }

fn described(sleeps: Size, features: [Feature], entry: Listing) -> Listing {
  Listing { ..entry, house: House { ..entry.house, sleeps, features } }
}

fn catalog() -> Knowledge {
  Knowledge.new([
    described(3, [:dogs, :pool], offer(30, (100, 50), (200, 40), (900, 10))),
    described(4, [:dogs], offer(20, (500, 20), (600, 60), (700, 20))),
    described(6, [:pool], offer(10, (100, 30), (400, 40), (600, 30))),
    described(8, [:dogs, :pool], offer(20, (100, 30), (300, 40), (800, 30))),
  ])
}

fn shown_after(toggled: [Filter], known: Knowledge = catalog()) -> List<Size> {
  var shortlist = Shortlist.new()
  for filter in toggled { shortlist.toggle(filter) }
  shortlist.houses(guests, known)
}

test "a house has to pass every filter that's on" {
  expect shown_after([]) == [0, 1, 2, 3]
  expect shown_after([:room]) == [1, 2, 3]
  expect shown_after([:room, :has(:pool)]) == [2, 3]
  expect shown_after([:room, :has(:pool), :room]) == [0, 2, 3]
  expect shown_after([:has(:sea)]).is_empty()
}

test "fitting the family keeps the houses that meet its needs" {
  var shortlist = Shortlist.new()
  shortlist.toggle(:has(:sea))
  shortlist.fit(guests)
  expect shortlist.houses(guests, catalog()) == [1, 3]
}

test "upside hides unseen houses that could at best tie" {
  var known = catalog()
  expect shown_after([:upside], known) == [0, 1, 2, 3]
  known.learn(Viewing { house: 1, grade: :fair })
  expect shown_after([:upside], known) == [0, 1, 3]
  known.learn(Viewing { house: 3, grade: :great })
  expect shown_after([:upside], known) == [0, 1, 3]
}

test "a house's average is that of its hundred rolls" (entry: Listing) {
  values = List.filled_by(100, roll => entry.odds.outcome(entry.odds.grade_for(roll)).value)
  expect entry.odds.average_cents() == values.sum()
}

test "the order goes round: average, best case, fee and name" {
  var shortlist = Shortlist.new()
  for expected in [[1, 3, 2, 0], [0, 3, 1, 2], [2, 1, 3, 0], [0, 1, 2, 3]] {
    shortlist.next_order()
    expect shortlist.houses(guests, catalog()).map(at => Int(at)) == expected
  }
}
