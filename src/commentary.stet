// Puts a review, a season's result and what the coach says into words.
import ./coach { Advice, Tip }
import ./expert
import ./game { Summary }
import ./knowledge { Knowledge }
import ./look { money }
import ./review { Ledger, Review, Step }

// Shares out a season's loss or luck, rounding away from zero.
pub fn per_family(total: Int, families: Size) -> Int {
  require families > 0

  // The rounding never brings a season within a limit that it's really over, nor the reverse.
  claim result.sign() == total.sign()
  claim every limit: Size { (result.abs() <= limit) == (total.abs() <= limit * families) }

  total.sign() * total.abs().ceil_div(families)
}

// `loss` and `luck` are dollars for each family, here and below.
pub fn verdict(loss: Size, luck: Int) -> Text {
  "{judgment_word(loss)} judgment, {luck_word(luck)} luck."
}

table judgment_word(loss: Size) -> Str {
  0        => "Flawless"
  1..=30   => "Good"
  31..=100 => "Shaky"
  else     => "Poor"
}

fn luck_word(luck: Int) -> Str {
  if luck > 50 { "good" } else if luck < -50 { "bad" } else { "ordinary" }
}

pub fn rank_line(loss: Size, coached: Size, families: Size) -> Text {
  if coached == 0 {
    "Your rank, on judgment alone: {rank(loss)}."
  } else {
    "Your rank, with coaching for {coached} of {families} families: {rank(loss)}."
  }
}

// The line that's left on the terminal for a season. It's plain text, for pasting.
pub fn result_line(season: Summary) -> Text {
  Summary { seed, families, coached, player, expert: rival } = season
  scores = "me {money(player.score)}, the expert {money(rival.score)}"
  opening = "Seed {seed}, {families} of {game.weeks.size} families: {scores}."
  coaching = "coaching for {coached} of {families.with_noun("family", "families")}"
  if families < game.weeks.size {
    return if coached == 0 { opening } else { "{opening} With {coaching}." }
  }

  title = rank(per_family(player.loss, families))
  if coached == 0 {
    "{opening} My rank: {title}."
  } else {
    "{opening} My rank, with {coaching}: {title}."
  }
}

table rank(loss: Size) -> Str {
  0         => "the expert's equal"
  1..=30    => "head of lettings"
  31..=100  => "trusted agent"
  101..=200 => "keeper of the keys"
  else      => "tourist"
}

// Splits the gap between the two scores into judgment and luck.
pub fn comparison(player: Ledger, rival: Ledger) -> Text {
  lead = player.score - rival.score
  outcome = if lead == 0 {
    "You tied with the expert."
  } else if lead > 0 {
    "You beat the expert by {money(lead)}."
  } else {
    "The expert beat you by {money(-lead)}."
  }

  edge = player.luck() - rival.luck()
  luck = if edge == 0 {
    "luck favored neither of you"
  } else {
    "luck favored {if edge > 0 { "you" } else { "the expert" }} by {money(edge.abs())}"
  }

  "{outcome} Your mistakes cost {money(player.loss)}, and {luck}."
}

// Says which side of judgment cost more, or returns none if nothing was lost.
pub fn what_to_work_on(season: Ledger) -> Text? {
  if season.loss == 0 { return none }
  if season.choosing() >= season.stopping() {
    "Work on your choosing: it cost {money(season.choosing())}."
  } else {
    "Work on your stopping: too soon cost {money(season.too_soon)}, too late {money(season.too_late)}."
  }
}

const later_viewings = "The rest comes from later viewings."

// Says why a step was sound or not, from what was known before it.
pub fn explain(reviewed: Review, at: Size) -> Text {
  known = reviewed.known.after(at)
  step = reviewed.steps[at]
  if step.loss == 0 {
    return match step.move {
      :view(house) => "Sound. {appraisal(known, house)}"
      :book(_) => "Sound. With {in_hand(known)} in hand, there was nothing to gain by looking on."
    }
  }

  lost = money(step.loss)
  match (step.move, expert.advise(known)) {
    (:view(house), :book(_)) =>
      "One viewing too many, which loses {lost} on average. {appraisal(known, house)}"
    (:view(house), :view(better)) => {
      theirs = "{name(known, house)} had a cutoff of only {cutoff(known, house)}."
      "Not the best house to try, which loses {lost} on average. {theirs} {appraisal(known, better)}"
    }
    (:book(house), :view(better)) => {
      slip = if is_best(known, house) { "" } else { " and not on the best house seen," }
      var text = "Stopped too soon,{slip} which loses {lost} on average. {appraisal(known, better)}"
      if review.forgoes_later_viewings(known, step) {
        // Otherwise what the worse house lost would seem to be part of the rest.
        if not is_best(known, house) and known.best() is some(best) {
          text.add(" {name(known, best.house)} was worth {money(step.loss - step.too_soon)} more.")
        }

        text.add(" {later_viewings}")
      }

      text
    }
    (:book(_), :book(best)) =>
      "The right time to stop, but {name(known, best)} was worth {lost} more."
  }
}

fn appraisal(known: Knowledge, house: Size) -> Text {
  entry = known.listings[house]
  opening = "{entry.house.name} had a cutoff of {cutoff(known, house)}"
  best = known.best()
    else return "{opening}: with less than that in hand, it's worth its {money(entry.fee)} fee."
  gain = look.exact_money(expert.gain_cents(entry.odds, known.value_of(best)))
  "{opening}. With {in_hand(known)} in hand, it would add {gain} on average, for a {money(entry.fee)} fee."
}

pub fn tip_line(known: Knowledge, tip: Tip) -> Text {
  match tip {
    :look_at(house) => "If you look on, try {name(known, house)}."
    :nothing_left => "Nothing is left to view."
  }
}

// Returns the lines of each paragraph.
pub fn advice_paragraphs(known: Knowledge, advice: Advice) -> List<List<Text>> {
  var paragraphs = List<List<Text>>()
  match advice.best_move {
    :view(house) => paragraphs.push(["Best move: View {name(known, house)}", figures(known, house)])
    :book(house) => paragraphs.push(["Best move: Book {name(known, house)}"])
  }

  if advice.viewing is some(step) and step.move is :view(house) {
    paragraphs.push([
      "Highlighted: {name(known, house)}",
      figures(known, house),
      "Viewing it now {price(step)}.",
    ])
  }

  if advice.booking is some(step) and step.move is :book(house) {
    var lines: List<Text> = ["Booking {name(known, house)} now {price(step)}."]
    if review.forgoes_later_viewings(known, step) {
      lines.append(["That's more than the next viewing would add after its fee.", later_viewings])
    }

    paragraphs.push(lines)
  }

  paragraphs
}

fn figures(known: Knowledge, house: Size) -> Text {
  entry = known.listings[house]
  opening = "Its cutoff is {cutoff(known, house)}"
  best = known.best() else return "{opening}, and its fee is {money(entry.fee)}."
  gain = look.exact_money(expert.gain_cents(entry.odds, known.value_of(best)))
  "{opening}. It would add {gain} on average, for a {money(entry.fee)} fee."
}

fn price(step: Step) -> Text {
  if step.loss == 0 { "is sound" } else { "loses {money(step.loss)} on average" }
}

fn name(known: Knowledge, house: Size) -> Text { known.listings[house].house.name }

fn cutoff(known: Knowledge, house: Size) -> Text {
  money(expert.cutoff(known.listings[house]).amount().whole_dollars())
}

fn in_hand(known: Knowledge) -> Text {
  if known.best() is some(best) { money(known.value_of(best)) } else { "nothing" }
}

fn is_best(known: Knowledge, house: Size) -> Bool {
  known.viewing_of(house).map(seen => known.value_of(seen))
    == known.best().map(best => known.value_of(best))
}

pub fn how_to_replay(seed: u64) -> Text { "To play these houses again, start with --seed {seed}" }
