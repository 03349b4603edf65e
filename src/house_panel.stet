// The full listing of one house, and what its viewing found.
import extra/term_ui as ui
import extra/tui { Run, Style }
import ./family { Family }
import ./findings { finding }
import ./house { House }
import ./knowledge { Knowledge }
import ./listing { Grade, Listing }
import ./look { bad, good, grade_style, money, muted, plain }

const percent_per_block = 5
const bar_width = 14

pub fn show(guests: Family, known: Knowledge, house: Size) {
  entry = known.listings[house]
  found = known.viewing_of(house)?.grade
  ui.panel(title(entry.house), padding: (1, 0), border_style: muted, () => {
    ui.row(() => {
      ui.label(entry.house.kind.blurb, style: Style { italic: true }, width: :fill)
      look.line([suitability(guests, entry.house)])
    })

    for grade in reverse Grade.all { outcome_line(entry, grade, found) }
  })
}

fn title(described: House) -> Text {
  var parts: List<Text> = [described.name, "sleeps {described.sleeps}"]
  if not described.features.is_empty() {
    parts.push(described.features.map(feature => feature.title).join(", "))
  }

  parts.join(" · ")
}

fn suitability(guests: Family, described: House) -> Run {
  missed = guests.missed_needs(described)
  wishes = guests.met_wishes(described)
  if missed > 0 {
    Run { text: "Misses {missed.with_noun("need", "needs")}", style: bad }
  } else if wishes > 0 {
    Run { text: "Fits, with {wishes.with_noun("wish", "wishes")}", style: good }
  } else {
    Run { text: "Fits", style: good }
  }
}

fn outcome_line(entry: Listing, grade: Grade, found: Grade?) {
  outcome = entry.odds.outcome(grade)
  is_ruled_out = found is some(actual) and actual != grade
  style = if is_ruled_out { muted } else { Style { ..grade_style(grade), bold: found == grade } }
  percent = "{outcome.percent}%"
  bar = if found is none {
    "■".repeat(outcome.percent / percent_per_block)
  } else if found == grade {
    "◀ you found"
  } else {
    ""
  }

  look.line([
    Run { text: "{grade.title.pad_end(5)} {money(outcome.value).pad_start(6)} ", style },
    Run { text: "{percent.pad_start(3)} {bar.pad_end(bar_width)} ", style },
    Run { text: finding(entry.house.kind, grade), style: if is_ruled_out { muted } else { plain } },
  ])
}
