// One family's search, and its debrief. This module draws nothing and reads no keys. The screens'
// own state is in `Round.screen`, and the other fields belong to the rules.
import random { Rng }
import ./catalog { Week }
import ./coach { Advice, Tip }
import ./expert
import ./family { Family }
import ./review { Review }
import ./screen_state { DebriefRows, RoundScreen }
import ./search { Search }
import ./shortlist { Shortlist }

// Both searches of one catalog.
pub data Debrief { player: Review, expert: Review }

pub type Round {
  pub readonly guests: Family,
  pub readonly week: Week,
  pub readonly search: Search,
  pub shortlist: Shortlist = Shortlist.new(),
  pub readonly is_coached: Bool = false,
  // The coach's tip, until the next viewing or booking.
  pub readonly tip: Tip? = none,
  // The coach's advice, while that's open.
  pub readonly advice: Advice? = none,
  pub readonly debrief: Debrief? = none,
  // A tip and a booking move its highlights, and the advice prices the highlighted house.
  pub screen: RoundScreen = RoundScreen {},
}
  // **Nothing unpaid.** The expert's search is there once a house is booked, and not before.
  claim (@debrief is none) == (@search.booked is none)
  // The debrief is of this very search, and of the expert's at the same listings.
  claim if @debrief is some(both) {
    both.player.known == @search.known
      and both.player.ledger.score == @search.score()
      and both.expert.known.listings == @search.known.listings
  }
  // **Never unaided.** The coach's answer is there only for a coached family, which stays coached.
  claim if @tip is not none or @advice is not none { @is_coached }
  claim every method {
    if old @is_coached { @is_coached }
  }
  // **Fixed quality.** A round keeps the houses that it was dealt, and no fee is ever refunded.
  claim every method {
    @search.has_same_houses(old @search)
      and (old @search).known.viewings.is_prefix_of(@search.known.viewings)
  }

pub fn Round.new(guests: Family, week: Week, edit rng: Rng) -> Round {
  // It starts with nothing seen, and with no filter or highlight that could hint at a house.
  claim result.search.known.viewings.is_empty() and result.search.booked is none
  claim identical(result, Round { guests, week, search: result.search })
  claim result.shortlist.filters.is_empty() and result.screen.selected is none
  claim not result.is_coached

  // Its catalog is one for this week and this family.
  claim every entry in result.search.known.listings {
    week.lowest_fee <= entry.fee <= week.highest_fee
  }

  claim result.search.known.listings.size == 40
    and result.search.known.listings.count(entry => guests.missed_needs(entry.house) == 0) >= 6

  listings = catalog.generate(guests, week, edit rng)
  Round { guests, week, search: Search.new(listings, edit rng) }
}

// Pays to see a house. It does nothing if the house was seen already or one is booked.
pub fn Round.view(edit self, house: Size) {
  claim @is_coached == old @is_coached

  // It charges for the house that was asked for, and no other.
  claim @search.booked == old @search.booked
  claim if @search.booked is none and not (old @search).known.has_viewed(house) {
    @search.known.viewings.size == (old @search).known.viewings.size + 1
      and @search.known.viewings.last()?.house == house
  } else {
    @search.known.viewings == (old @search).known.viewings
  }

  if not @search.known.has_viewed(house) { @tip = none }
  @search.view(house)
}

// Highlights the house that the coach would try next, and clears the filters if they hide it.
pub fn Round.ask_for_tip(edit self) {
  // **A free coach.** Asking views nothing and books nothing.
  claim @search == old @search and @is_coached
  claim @shortlist.order == old @shortlist.order
  claim if expert.next_in_line(@search.known) is some(house) {
    @tip == :look_at(house) and @screen.selected == house
  } else {
    @tip == :nothing_left
      and @screen.selected == old @screen.selected
      and identical(@shortlist, old @shortlist)
  }

  tip = coach.tip(@search.known)
  @is_coached = true
  @tip = tip
  :look_at(house) = tip else return
  if not @shortlist.houses(@guests, @search.known).has(house) { @shortlist.clear() }
  @screen.selected = house
}

pub fn Round.ask_for_advice(edit self) {
  // It's worked out from the listings and the viewings so far, and changes nothing but the mark.
  claim @advice == coach.advice(@search.known, @screen.selected)
  claim identical(self, Round { ..old self, is_coached: true, advice: @advice })

  @is_coached = true
  @advice = coach.advice(@search.known, @screen.selected)
}

pub fn Round.close_advice(edit self) {
  claim identical(self, Round { ..old self, advice: none })

  @advice = none
}

// Books a house that was viewed, and opens the debrief at the player's worst move.
pub fn Round.book(edit self, house: Size) {
  claim @is_coached == old @is_coached

  // It books the house that was asked for, at no charge, and a booking is final.
  claim @search.known == old @search.known
  claim if old @search.booked is none and @search.known.has_viewed(house) {
    @search.booked?.house == house
  } else {
    @search.booked == old @search.booked
  }

  claim if @debrief is some(both) {
    Review.of(@search) == both.player and Review.of(expert.play(@search)) == both.expert
  }

  @search.book(house)
  @screen.booking_row = none
  player = Review.of(@search) else return
  @tip = none
  @screen.debrief_rows = DebriefRows {
    player: player.steps.find_min_by(step => -step.loss) else panic("a booking is a step"),
  }

  @debrief = Debrief {
    player,
    expert: Review.of(expert.play(@search)) else panic("the expert always books"),
  }
}
