// The coach. It's given only what the player knows, and can't change it, so it can neither charge a
// fee nor give away a house's truth.
import ./expert { Move }
import ./knowledge { Knowledge }
import ./review { Review, Step }
import ./search { Search }

// `look_at` holds a position in the catalog.
pub type Tip = look_at(Size) | nothing_left

// Says where to look next, and leaves the stopping to the player.
pub fn tip(known: Knowledge) -> Tip {
  if expert.next_in_line(known) is some(house) { :look_at(house) } else { :nothing_left }
}

// `viewing` is of the highlighted house, if that's unseen, and `booking` is of the best house so
// far.
pub data Advice { best_move: Move, viewing: Step?, booking: Step? }

// The moves are priced by the debrief's own judge, so the two can't disagree.
pub fn advice(known: Knowledge, highlighted: Size?) -> Advice {
  claim result.best_move == expert.advise(known)
  claim if highlighted is some(house) and not known.has_viewed(house) {
    result.viewing == review.judge(known, :view(house))
  }

  claim if known.best() is some(best) { result.booking == review.judge(known, :book(best.house)) }

  Advice {
    best_move: expert.advise(known),
    viewing: if highlighted is some(house) and not known.has_viewed(house) {
      review.judge(known, :view(house))
    } else {
      none
    },
    booking: known.best().map(best => review.judge(known, :book(best.house))),
  }
}

// **No surprises.** However a search goes on, its debrief charges each viewing, and a booking of
// the best house, just what the advice said with the viewings that came before it.
pub proof fn debrief_charges_as_advised(search: Search, at: Size, highlighted: Size?) {
  claim if Review.of(search) is some(debrief) and search.known.viewings.get(at) is some(viewing) {
    if advice(search.known.after(at), viewing.house) returns given {
      given.viewing == debrief.steps[at]
    }
  }

  claim if Review.of(search) is some(debrief) and search.booked == search.known.best() {
    if advice(search.known, highlighted) returns given { given.booking == debrief.steps.last() }
  }
}
