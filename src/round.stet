// One family's search, and its debrief. This module knows nothing about the screen or the keys.
import random { Rng }
import ./catalog { Week }
import ./expert
import ./family { Family }
import ./review { Review }
import ./search { Search }
import ./shortlist { Shortlist }

// Both searches of one catalog, and the step that's highlighted in each.
pub data Debrief { player: Review, expert: Review, player_row: Size, expert_row: Size = 0 }

pub type Round {
  pub readonly guests: Family,
  pub readonly week: Week,
  pub readonly search: Search,
  pub shortlist: Shortlist = Shortlist.new(),
  // The highlighted house, by its position in the catalog, or none for the top of the shortlist.
  pub selected: Size? = none,
  // The highlighted row of the list of houses to book, if that's open.
  pub booking_row: Size? = none,
  pub debrief: Debrief? = none,
}
  // **Fixed quality.** A round keeps the houses that it was dealt, and no fee is ever refunded.
  claim every method {
    @search.has_same_houses(old @search)
      and (old @search).known.viewings.is_prefix_of(@search.known.viewings)
  }

pub fn Round.new(guests: Family, week: Week, edit rng: Rng) -> Round {
  listings = catalog.generate(guests, week, edit rng)
  Round { guests, week, search: Search.new(listings, edit rng) }
}

// Pays to see a house. It does nothing if the house was seen already or one is booked.
pub fn Round.view(edit self, house: Size) { @search.view(house) }

// Books a house that was viewed, and opens the debrief at the player's worst move.
pub fn Round.book(edit self, house: Size) {
  @search.book(house)
  @booking_row = none
  player = Review.of(@search) else return
  @debrief = Debrief {
    player_row: player.steps.find_min_by(step => -step.loss) else panic("a booking is a step"),
    player,
    expert: Review.of(expert.play(@search)) else panic("the expert always books"),
  }
}
