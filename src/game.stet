// The state of a game. This module knows nothing about the screen or the keys.
import random
import ./catalog
import ./family { Family }
import ./search { Search }
import ./shortlist { Shortlist }

pub type Game {
  pub readonly guests: Family,
  pub search: Search,
  pub shortlist: Shortlist = Shortlist.new(),
  // The highlighted house, by its position in the catalog, or none for the top of the shortlist.
  pub selected: Size? = none,
  // The highlighted row of the list of houses to book, if that's open.
  pub booking_row: Size? = none,
}

pub fn Game.new(seed: u64) -> Game {
  var rng = random.new(seed)
  guests = family.cast[rng.below(family.cast.size)]
  listings = catalog.generate(guests, edit rng)
  Game { guests, search: Search.new(listings, edit rng) }
}
