// Puts a season's result into words.
import ./debrief_words
import ./game { Summary }
import ./look { money }
import ./rating { per_family }
import ./review { Ledger }

pub fn verdict(season: Summary) -> Text {
  Summary { families, player, .. } = season
  debrief_words.verdict(per_family(player.loss, families), per_family(player.luck(), families))
}

// Splits the gap between the two scores into judgment and luck.
pub fn comparison(player: Ledger, rival: Ledger) -> Text {
  lead = player.score - rival.score
  outcome = if lead == 0 {
    "You tied with the expert."
  } else if lead > 0 {
    "You beat the expert by {money(lead)}."
  } else {
    "The expert beat you by {money(-lead)}."
  }

  edge = player.luck() - rival.luck()
  luck = if edge == 0 {
    "luck favored neither of you"
  } else {
    "luck favored {if edge > 0 { "you" } else { "the expert" }} by {money(edge.abs())}"
  }

  "{outcome} Your mistakes cost {money(player.loss)}, and {luck}."
}

// Says which side of judgment cost more, or returns none if nothing was lost.
pub fn what_to_work_on(season: Ledger) -> Text? {
  if season.loss == 0 { return none }
  if season.choosing() >= season.stopping() {
    "Work on your choosing: it cost {money(season.choosing())}."
  } else {
    "Work on your stopping: too soon cost {money(season.too_soon)}, too late {money(season.too_late)}."
  }
}

pub fn rank_line(season: Summary) -> Text {
  rank = rating.rank(season) else panic("the season is over")
  basis = if coaching(season) is some(help) { "with {help}" } else { "on judgment alone" }
  "Your rank, {basis}: {rank}."
}

// Says how many families were coached, or returns none if the season was unaided.
pub fn coaching(season: Summary) -> Text? {
  if season.coached == 0 { return none }
  "coaching for {season.coached} of {season.families.with_noun("family", "families")}"
}

pub fn how_to_replay(seed: u64) -> Text { "To play these houses again, start with --seed {seed}" }
