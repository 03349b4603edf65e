// The guests, and how well a house's description suits them.
import ./house { Feature, House }

// Every family also needs room for its whole party.
pub data Family {
  name: Text,
  party: Size,
  needs: List<Feature>,
  wishes: List<Feature>,
  request: Text,
}

fn family(name: Str, party: Size, needs: [Feature], wishes: [Feature], request: Str) -> Family {
  Family { name, party, needs, wishes, request }
}

pub const cast: List<Family> = [
  family("Okafors", 5, [:dogs], [:pool, :wifi], "The dog chose the dates. We just drive."),
  family("Lindqvists", 4, [:level], [:sea], "Grandma is ninety, and she's in charge."),
  family("Moreaus", 2, [:sea, :level], [:pool], "Fifty years wed. We'd like to see the water."),
  family("Tanakas", 4, [:wifi], [:sea, :pool], "No work this week. Apart from the calls."),
  family("Castillos", 7, [], [:pool, :dogs], "The cousins are coming. All of them."),
  family("Abernathys", 3, [:dogs, :wifi], [:sea], "Two wolfhounds. They're no trouble."),
  family("Haddads", 6, [:pool], [:level, :wifi], "We promised the twins they could swim."),
  family("Novaks", 3, [:level], [:dogs, :pool], "One baby, one stroller, no sleep."),
  family("Patels", 5, [:wifi], [:sea, :level], "Three teenagers. You understand."),
  family("Brennans", 4, [:sea], [:dogs, :wifi], "We've brought a telescope for the puffins."),
]

pub const wish_bonus = 70

pub fn Family.has_room_in(self, candidate: House) -> Bool { candidate.sleeps >= @party }

pub fn Family.missed_needs(self, candidate: House) -> Size {
  @needs.count(need => not candidate.features.has(need)) + Int(not @has_room_in(candidate))
}

pub fn Family.met_wishes(self, candidate: House) -> Size {
  @wishes.count(wish => candidate.features.has(wish))
}

// Returns what a house is worth to these guests, given what it's worth to anyone. Each wish that
// it meets adds to that, and each need that it misses takes away a third.
pub fn Family.worth_of(self, candidate: House, usual_worth: Int) -> Int {
  var worth = usual_worth + wish_bonus * @met_wishes(candidate)
  for _ in 0..@missed_needs(candidate) { worth = worth * 2 / 3 }
  worth
}
