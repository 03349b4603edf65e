// The state of a game. This module knows nothing about the screen or the keys.
import random
import ./catalog
import ./listing { Listing }

pub type Game { pub readonly listings: List<Listing>, pub selected: Size = 0 }

pub fn Game.new(seed: u64) -> Game {
  var rng = random.new(seed)
  Game { listings: catalog.generate(edit rng) }
}
