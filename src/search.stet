// One search of a catalog. Only this module knows how the houses really are, and it tells only by
// charging for a viewing.
import random { Rng }
import ./knowledge { Knowledge, Viewing }
import ./listing { Grade, Listing, Roll }

pub type Search {
  truth: List<Grade>,
  pub readonly known: Knowledge,
  pub readonly booked: Viewing? = none,
}
  claim @truth.size == @known.listings.size
  // A viewing shows the truth, and only a house that was viewed is booked.
  claim every viewing in @known.viewings { viewing.grade == @truth[viewing.house] }
  claim if @booked is some(chosen) { @known.viewings.has(chosen) }
  // **Fixed quality.** Nothing that a searcher does changes a house or its listing.
  claim every method {
    @truth == old @truth and @known.listings == old @known.listings
  }

// Settles how every house really is, before anyone has looked at one.
pub fn Search.new(take listings: List<Listing>, edit rng: Rng) -> Search {
  claim result.known.listings == old listings
  claim result.known.viewings.is_empty() and result.booked is none

  rolls = List.filled_by(listings.size, _ => Roll(rng.below(100)))
  Search.from_rolls(listings, rolls)
}

pub fn Search.from_rolls(take listings: List<Listing>, rolls: [Roll]) -> Search {
  require rolls.size == listings.size

  claim result.known.listings == old listings
  claim result.known.viewings.is_empty() and result.booked is none

  // **Its own odds.** A house is decided by its own roll and the odds that its own listing shows.
  claim every house, entry in result.known.listings {
    result.truth[house] == entry.odds.grade_for(rolls[house])
  }

  truth = List.filled_by(listings.size, house => listings[house].odds.grade_for(rolls[house]))
  Search { truth, known: Knowledge.new(listings) }
}

// Returns a new search of the very same houses, in which nothing has been seen.
pub fn Search.restarted(self) -> Search {
  claim result.has_same_houses(self) and result.known.viewings.is_empty() and result.booked is none

  Search { truth: @truth, known: Knowledge.new(@known.listings) }
}

pub spec fn Search.has_same_houses(self, other: Search) -> Bool {
  @truth == other.truth and @known.listings == other.known.listings
}

// Pays to see a house. It does nothing if the house was seen already or the search is over.
pub fn Search.view(edit self, house: Size) {
  require house < @known.listings.size

  claim @booked == old @booked
  claim if @booked is none and not (old @known).has_viewed(house) {
    @known.viewings == old @known.viewings + [Viewing { house, grade: @truth[house] }]
  } else {
    @known.viewings == old @known.viewings
  }

  if @booked is none and not @known.has_viewed(house) {
    @known.learn(Viewing { house, grade: @truth[house] })
  }
}

// Ends the search with this house. It does nothing if the house is unseen or the search is over.
pub fn Search.book(edit self, house: Size) {
  claim @known == old @known
  claim if old @booked is none and @known.has_viewed(house) {
    @booked is some(chosen) and chosen.house == house
  } else {
    @booked == old @booked
  }

  if @booked is none { @booked = @known.viewing_of(house) }
}

// Returns none until a house is booked.
pub fn Search.score(self) -> Int? {
  // **Exact score.** It's the booked house's true value, less the fee of each house that was
  // viewed.
  claim (result is none) == (@booked is none)
  claim if result is some(score) and @booked is some(chosen) {
    score
      == knowledge.true_value(@known.listings[chosen.house], @truth[chosen.house])
        - @known.viewings.sum(viewing => @known.listings[viewing.house].fee)
  }

  @known.value_of(try @booked) - @known.fees()
}
