// Narrowing and sorting the catalog. This is given only what the player knows, and can't change it,
// so it can neither charge a fee nor give away a house's truth.
import ./family { Family }
import ./house { Feature }
import ./knowledge { Knowledge }
import ./listing { Listing }

// `upside` hides the unseen houses that can't beat the best one so far.
pub type Filter = room | has(Feature) | upside

pub table Order | title: Str {
  alphabetical  | "name"
  average       | "average"
  best_case     | "best case"
  fee           | "fee"
}

pub type Shortlist { pub readonly filters: Set<Filter>, pub readonly order: Order }

pub fn Shortlist.new() -> Shortlist { Shortlist { filters: Set(), order: :alphabetical } }

pub fn Shortlist.toggle(edit self, filter: Filter) {
  if @filters.has(filter) { _ = @filters.swap_remove(filter) } else { @filters.add(filter) }
}

pub fn Shortlist.clear(edit self) { @filters = Set() }

// Replaces the filters with the family's needs.
pub fn Shortlist.fit(edit self, guests: Family) {
  @clear()
  @filters.add(:room)
  for need in guests.needs { @filters.add(:has(need)) }
}

pub fn Shortlist.next_order(edit self) { @order = Order.all[(Int(@order) + 1) % Order.all.size] }

// Returns the positions in the catalog of the houses that pass every filter, in order.
pub fn Shortlist.houses(self, guests: Family, known: Knowledge) -> List<Size> {
  var shown = List<Size>()
  for at in 0..known.listings.size {
    if @filters.all(filter => passes(filter, guests, known, at)) { shown.push(at) }
  }

  shown.sorted_by(at => rank(@order, known.listings[at]))
}

fn passes(filter: Filter, guests: Family, known: Knowledge, at: Size) -> Bool {
  entry = known.listings[at]
  match filter {
    :room => guests.has_room_in(entry.house)
    :has(feature) => entry.house.features.has(feature)
    :upside => {
      best = known.best() else return true
      known.has_viewed(at) or entry.odds.great.value > known.value_of(best)
    }
  }
}

// The lowest rank comes first. Ties stay as they are in the catalog, which is alphabetical.
fn rank(order: Order, entry: Listing) -> Int {
  match order {
    :alphabetical => 0
    :average => -entry.odds.average_cents()
    :best_case => -entry.odds.great.value
    :fee => entry.fee
  }
}
