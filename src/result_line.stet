// The line that's left on the terminal for a season. It's plain text, for pasting.
import ./game { Summary, weeks }
import ./look { money }
import ./rating
import ./season_words

pub fn of(season: Summary) -> Text {
  scores = "me {money(season.player.score)}, the expert {money(season.expert.score)}"
  opening = "Seed {season.seed}, {season.families} of {weeks.size} families: {scores}."
  match (rating.rank(season), season_words.coaching(season)) {
    (none, none) => opening
    (none, some(coaching)) => "{opening} With {coaching}."
    (some(rank), none) => "{opening} My rank: {rank}."
    (some(rank), some(coaching)) => "{opening} My rank, with {coaching}: {rank}."
  }
}
