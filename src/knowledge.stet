// All that a searcher may know: the listings, which are free, and the viewings that were paid for.
// The truth about the other houses isn't here, so code that's given only this can't peek.
import ./listing { Dollars, Grade, Listing }

// `house` is a position in the catalog.
pub data Viewing { house: Size, grade: Grade }

pub type Knowledge { pub readonly listings: List<Listing>, pub readonly viewings: List<Viewing> }
  claim every viewing in @viewings { viewing.house < @listings.size }
  // **One fee.** No house is viewed twice.
  claim every i in 0..@viewings.size {
    every j in 0..i { @viewings[i].house != @viewings[j].house }
  }

pub fn Knowledge.new(take listings: List<Listing>) -> Knowledge {
  Knowledge { listings, viewings: [] }
}

pub fn Knowledge.viewing_of(self, house: Size) -> Viewing? {
  @viewings.first_where(viewing => viewing.house == house)
}

pub fn Knowledge.has_viewed(self, house: Size) -> Bool {
  claim result == any viewing in @viewings { viewing.house == house }

  @viewings.any(viewing => viewing.house == house)
}

pub fn Knowledge.learn(edit self, viewing: Viewing) {
  require viewing.house < @listings.size and not @has_viewed(viewing.house)

  @viewings.push(viewing)
}

// Returns what was known after the first `count` viewings.
pub fn Knowledge.after(self, count: Size) -> Knowledge {
  require count <= @viewings.size

  claim result.listings == @listings and result.viewings == @viewings[..count]

  Knowledge { listings: @listings, viewings: @viewings[..count] }
}

pub fn Knowledge.value_of(self, viewing: Viewing) -> Dollars {
  claim result == true_value(@listings[viewing.house], viewing.grade)

  @listings[viewing.house].odds.outcome(viewing.grade).value
}

// Returns the viewing that found the most value, and the earlier one in a tie.
pub fn Knowledge.best(self) -> Viewing? {
  claim (result is none) == @viewings.is_empty()
  claim if result is some(top) {
    @viewings.has(top) and every viewing in @viewings { @value_of(viewing) <= @value_of(top) }
  }

  @viewings.min_by(viewing => -@value_of(viewing))
}

pub fn Knowledge.fees(self) -> Int { @viewings.sum(viewing => @listings[viewing.house].fee) }

pub spec fn true_value(entry: Listing, grade: Grade) -> Int {
  match grade {
    :poor => entry.odds.poor.value
    :fair => entry.odds.fair.value
    :great => entry.odds.great.value
  }
}
