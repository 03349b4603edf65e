// Puts a finished search into words: its verdict, and why each move was sound or not.
import ./expert
import ./house_words { cutoff, fee, later_viewings, name, prospect }
import ./knowledge { Knowledge }
import ./look { money }
import ./rating
import ./review { Review, Step }

// `loss` and `luck` are dollars for each family.
pub fn verdict(loss: Size, luck: Int) -> Text {
  "{rating.of_judgment(loss)} judgment, {rating.of_luck(luck)} luck."
}

// Says why a step was sound or not, from what was known before it.
pub fn explain(reviewed: Review, at: Size) -> Text {
  known = reviewed.known.after(at)
  step = reviewed.steps[at]
  if step.loss == 0 {
    return match step.move {
      :view(house) => "Sound. {appraisal(known, house)}"
      :book(_) => "Sound. With {in_hand(known)} in hand, there was nothing to gain by looking on."
    }
  }

  lost = money(step.loss)
  match (step.move, expert.advise(known)) {
    (:view(house), :book(_)) =>
      "One viewing too many, which loses {lost} on average. {appraisal(known, house)}"
    (:view(house), :view(better)) => {
      theirs = "{name(known, house)} had a cutoff of only {cutoff(known, house)}."
      "Not the best house to try, which loses {lost} on average. {theirs} {appraisal(known, better)}"
    }
    (:book(_), :view(better)) => stopping_too_soon(known, step, better)
    (:book(_), :book(best)) =>
      "The right time to stop, but {name(known, best)} was worth {lost} more."
  }
}

// Explains a booking that was made while `better` was still worth viewing.
fn stopping_too_soon(known: Knowledge, step: Step, better: Size) -> Text {
  best = known.best() else panic("a house was viewed before it was booked")
  shortfall = step.loss - step.too_soon  // how much worse the booked house is than the best
  slip = if shortfall == 0 { "" } else { " and not on the best house seen," }
  opening =
    "Stopped too soon,{slip} which loses {money(step.loss)} on average. {appraisal(known, better)}"
  if not review.forgoes_later_viewings(known, step) { return opening }
  if shortfall == 0 { return "{opening} {later_viewings}" }

  // Unless the shortfall is named, it would seem to be part of the rest.
  "{opening} {name(known, best.house)} was worth {money(shortfall)} more. {later_viewings}"
}

fn appraisal(known: Knowledge, house: Size) -> Text {
  opening = "{name(known, house)} had a cutoff of {cutoff(known, house)}"
  adds = prospect(known, house)
    else return "{opening}: with less than that in hand, it's worth its {fee(known, house)} fee."
  "{opening}. With {in_hand(known)} in hand, it {adds}."
}

fn in_hand(known: Knowledge) -> Text {
  if known.best() is some(best) { money(known.value_of(best)) } else { "nothing" }
}
