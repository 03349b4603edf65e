// The full listing of one house, and what its viewing found.
import extra/term_ui as ui
import extra/tui { Run, Style }
import ./findings { finding }
import ./house { House }
import ./knowledge { Knowledge }
import ./listing { Grade, Listing }
import ./look { grade_style, money, muted, plain }

const percent_per_block = 5
const bar_width = 14

pub fn show(known: Knowledge, house: Size) {
  entry = known.listings[house]
  found = known.viewing_of(house)?.grade
  ui.panel(title(entry.house), padding: (1, 0), border_style: muted, () => {
    ui.label(entry.house.kind.blurb, style: Style { italic: true })
    for grade in reverse Grade.all { outcome_line(entry, grade, found) }
  })
}

fn title(described: House) -> Text {
  var parts: List<Text> = [described.name, "sleeps {described.sleeps}"]
  if not described.features.is_empty() {
    parts.push(described.features.map(feature => feature.title).join(", "))
  }

  parts.join(" · ")
}

fn outcome_line(entry: Listing, grade: Grade, found: Grade?) {
  outcome = entry.odds.outcome(grade)
  is_ruled_out = found is some(actual) and actual != grade
  style = if is_ruled_out { muted } else { Style { ..grade_style(grade), bold: found == grade } }
  percent = "{outcome.percent}%"
  bar = if found is none {
    "■".repeat(outcome.percent / percent_per_block)
  } else if found == grade {
    "◀ you found"
  } else {
    ""
  }

  look.line([
    Run { text: "{grade.title.pad_end(5)} {money(outcome.value).pad_start(6)} ", style },
    Run { text: "{percent.pad_start(3)} {bar.pad_end(bar_width)} ", style },
    Run { text: finding(entry.house.kind, grade), style: if is_ruled_out { muted } else { plain } },
  ])
}
