// The coach. It's given only what the player knows, and can't change it, so it can neither charge a
// fee nor give away a house's truth.
import ./expert
import ./knowledge { Knowledge }

// `look_at` holds a position in the catalog.
pub type Tip = look_at(Size) | nothing_left

// Says where to look next, and leaves the stopping to the player.
pub fn tip(known: Knowledge) -> Tip {
  if expert.next_in_line(known) is some(house) { :look_at(house) } else { :nothing_left }
}
