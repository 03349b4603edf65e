// Puts a review and what the coach says into words.
import ./coach { Advice, Tip }
import ./expert
import ./knowledge { Knowledge }
import ./look { money }
import ./rating
import ./review { Review, Step }

// `loss` and `luck` are dollars for each family.
pub fn verdict(loss: Size, luck: Int) -> Text {
  "{rating.of_judgment(loss)} judgment, {rating.of_luck(luck)} luck."
}

const later_viewings = "The rest comes from later viewings."

// Says why a step was sound or not, from what was known before it.
pub fn explain(reviewed: Review, at: Size) -> Text {
  known = reviewed.known.after(at)
  step = reviewed.steps[at]
  if step.loss == 0 {
    return match step.move {
      :view(house) => "Sound. {appraisal(known, house)}"
      :book(_) => "Sound. With {in_hand(known)} in hand, there was nothing to gain by looking on."
    }
  }

  lost = money(step.loss)
  match (step.move, expert.advise(known)) {
    (:view(house), :book(_)) =>
      "One viewing too many, which loses {lost} on average. {appraisal(known, house)}"
    (:view(house), :view(better)) => {
      theirs = "{name(known, house)} had a cutoff of only {cutoff(known, house)}."
      "Not the best house to try, which loses {lost} on average. {theirs} {appraisal(known, better)}"
    }
    (:book(house), :view(better)) => {
      slip = if is_best(known, house) { "" } else { " and not on the best house seen," }
      var text = "Stopped too soon,{slip} which loses {lost} on average. {appraisal(known, better)}"
      if review.forgoes_later_viewings(known, step) {
        // Otherwise what the worse house lost would seem to be part of the rest.
        if not is_best(known, house) and known.best() is some(best) {
          text.add(" {name(known, best.house)} was worth {money(step.loss - step.too_soon)} more.")
        }

        text.add(" {later_viewings}")
      }

      text
    }
    (:book(_), :book(best)) =>
      "The right time to stop, but {name(known, best)} was worth {lost} more."
  }
}

fn appraisal(known: Knowledge, house: Size) -> Text {
  entry = known.listings[house]
  opening = "{entry.house.name} had a cutoff of {cutoff(known, house)}"
  best = known.best()
    else return "{opening}: with less than that in hand, it's worth its {money(entry.fee)} fee."
  gain = look.exact_money(expert.gain_cents(entry.odds, known.value_of(best)))
  "{opening}. With {in_hand(known)} in hand, it would add {gain} on average, for a {money(entry.fee)} fee."
}

pub fn tip_line(known: Knowledge, tip: Tip) -> Text {
  match tip {
    :look_at(house) => "If you look on, try {name(known, house)}."
    :nothing_left => "Nothing is left to view."
  }
}

// Returns the lines of each paragraph.
pub fn advice_paragraphs(known: Knowledge, advice: Advice) -> List<List<Text>> {
  var paragraphs = List<List<Text>>()
  match advice.best_move {
    :view(house) => paragraphs.push(["Best move: View {name(known, house)}", figures(known, house)])
    :book(house) => paragraphs.push(["Best move: Book {name(known, house)}"])
  }

  if advice.viewing is some(step) and step.move is :view(house) {
    paragraphs.push([
      "Highlighted: {name(known, house)}",
      figures(known, house),
      "Viewing it now {price(step)}.",
    ])
  }

  if advice.booking is some(step) and step.move is :book(house) {
    var lines: List<Text> = ["Booking {name(known, house)} now {price(step)}."]
    if review.forgoes_later_viewings(known, step) {
      lines.append(["That's more than the next viewing would add after its fee.", later_viewings])
    }

    paragraphs.push(lines)
  }

  paragraphs
}

fn figures(known: Knowledge, house: Size) -> Text {
  entry = known.listings[house]
  opening = "Its cutoff is {cutoff(known, house)}"
  best = known.best() else return "{opening}, and its fee is {money(entry.fee)}."
  gain = look.exact_money(expert.gain_cents(entry.odds, known.value_of(best)))
  "{opening}. It would add {gain} on average, for a {money(entry.fee)} fee."
}

fn price(step: Step) -> Text {
  if step.loss == 0 { "is sound" } else { "loses {money(step.loss)} on average" }
}

fn name(known: Knowledge, house: Size) -> Text { known.listings[house].house.name }

fn cutoff(known: Knowledge, house: Size) -> Text {
  money(expert.cutoff(known.listings[house]).amount().whole_dollars())
}

fn in_hand(known: Knowledge) -> Text {
  if known.best() is some(best) { money(known.value_of(best)) } else { "nothing" }
}

fn is_best(known: Knowledge, house: Size) -> Bool {
  known.viewing_of(house).map(seen => known.value_of(seen))
    == known.best().map(best => known.value_of(best))
}
