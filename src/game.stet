// The state of a game. This module knows nothing about the screen or the keys.
import random
import ./catalog
import ./family { Family }
import ./search { Search }

pub type Game {
  pub readonly guests: Family,
  pub search: Search,
  // The highlighted house, by its position in the catalog.
  pub selected: Size = 0,
  // The highlighted row of the list of houses to book, if that's open.
  pub booking_row: Size? = none,
}

pub fn Game.new(seed: u64) -> Game {
  var rng = random.new(seed)
  guests = family.cast[rng.below(family.cast.size)]
  listings = catalog.generate(guests, edit rng)
  Game { guests, search: Search.new(listings, edit rng) }
}
