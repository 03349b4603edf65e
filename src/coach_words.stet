// Puts the coach's tip and advice into words.
import ./coach { Advice, Tip }
import ./house_words { cutoff, fee, later_viewings, name, prospect }
import ./knowledge { Knowledge }
import ./look { money }
import ./review { Step }

pub fn tip_line(known: Knowledge, tip: Tip) -> Text {
  match tip {
    :look_at(house) => "If you look on, try {name(known, house)}."
    :nothing_left => "Nothing is left to view."
  }
}

// Returns the lines of each paragraph.
pub fn advice_paragraphs(known: Knowledge, advice: Advice) -> List<List<Text>> {
  var paragraphs = List<List<Text>>()
  match advice.best_move {
    :view(house) => paragraphs.push(["Best move: View {name(known, house)}", figures(known, house)])
    :book(house) => paragraphs.push(["Best move: Book {name(known, house)}"])
  }

  if advice.viewing is some(step) and step.move is :view(house) {
    paragraphs.push([
      "Highlighted: {name(known, house)}",
      figures(known, house),
      "Viewing it now {price(step)}.",
    ])
  }

  if advice.booking is some(step) and step.move is :book(house) {
    var lines: List<Text> = ["Booking {name(known, house)} now {price(step)}."]
    if review.forgoes_later_viewings(known, step) {
      lines.append(["That's more than the next viewing would add after its fee.", later_viewings])
    }

    paragraphs.push(lines)
  }

  paragraphs
}

fn figures(known: Knowledge, house: Size) -> Text {
  opening = "Its cutoff is {cutoff(known, house)}"
  adds = prospect(known, house) else return "{opening}, and its fee is {fee(known, house)}."
  "{opening}. It {adds}."
}

fn price(step: Step) -> Text {
  if step.loss == 0 { "is sound" } else { "loses {money(step.loss)} on average" }
}
