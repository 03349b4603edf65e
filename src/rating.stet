// The steps by which judgment, luck and a season are rated. `loss` and `luck` are dollars for each
// family.
import ./game { Summary, weeks }

pub table of_judgment(loss: Size) -> Str {
  0        => "Flawless"
  1..=30   => "Good"
  31..=100 => "Shaky"
  else     => "Poor"
}

pub fn of_luck(luck: Int) -> Str {
  if luck > 50 { "good" } else if luck < -50 { "bad" } else { "ordinary" }
}

// Returns none until every family of the season is housed.
pub fn rank(season: Summary) -> Str? {
  if season.families < weeks.size { return none }
  rank_for(per_family(season.player.loss, season.families))
}

table rank_for(loss: Size) -> Str {
  0         => "the expert's equal"
  1..=30    => "head of lettings"
  31..=100  => "trusted agent"
  101..=200 => "keeper of the keys"
  else      => "tourist"
}

// Shares out a season's loss or luck, rounding away from zero.
pub fn per_family(total: Int, families: Size) -> Int {
  require families > 0

  // The rounding never brings a season within a limit that it's really over, nor the reverse.
  claim result.sign() == total.sign()
  claim every limit: Size { (result.abs() <= limit) == (total.abs() <= limit * families) }

  total.sign() * total.abs().ceil_div(families)
}
