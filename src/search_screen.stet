// The screen on which the player searches the catalog.
import extra/term_ui as ui
import extra/tui { Run, Style }
import ./coach_words
import ./family { Family }
import ./filter_bar
import ./house { Feature }
import ./house_panel
import ./knowledge { Knowledge }
import ./listing { Grade, Listing }
import ./look { accent, grade_style, money, muted, strong }
import ./round { Round }

type Column = house | sleeps | features | fee | poor | fair | great

fn heading(column: Column, house_count: Str) -> ui.TableColumn {
  match column {
    :house => ui.TableColumn { title: house_count }
    :sleeps => ui.TableColumn { title: "Sleeps", width: :fixed(6), align: :right }
    :features => ui.TableColumn { title: "Has", width: :fixed(5) }
    :fee => ui.TableColumn { title: "Fee", width: :fixed(4), align: :right }
    :poor => ui.TableColumn { title: "Poor", width: :fixed(10), align: :right }
    :fair => ui.TableColumn { title: "Fair", width: :fixed(11), align: :right }
    :great => ui.TableColumn { title: "Great", width: :fixed(11), align: :right }
  }
}

pub fn show(edit round: Round) {
  introduce(round.guests, round.is_coached)
  if filter_bar.show(edit round.shortlist, round.guests) { round.screen.selected = none }
  shown = round.shortlist.houses(round.guests, round.search.known)
  if shown.is_empty() {
    ui.separator()
    ui.label("No house passes all of those filters.", align: :center)
    ui.spacer()
  } else {
    house = house_table(round.search.known, shown, round.screen.selected)
    round.screen.selected = house
    house_panel.show(round.guests, round.search.known, house)
    if ui.is_pressed(:char('v'), help: "view") or ui.is_pressed(:enter) { round.view(house) }
  }

  if round.tip is some(tip) {
    ui.label(coach_words.tip_line(round.search.known, tip), style: accent)
  }

  ui.label(standing(round.search.known), style: strong)
  if not round.search.known.viewings.is_empty() and ui.is_pressed(:char('b'), help: "book") {
    round.screen.booking_row = 0
  }

  if ui.is_pressed(:char('t'), help: "tip") { round.ask_for_tip() }
  if ui.is_pressed(:char('a'), help: "advice") { round.ask_for_advice() }
}

fn introduce(guests: Family, is_coached: Bool) {
  look.line([
    Run { text: "The {guests.name}  ", style: accent },
    Run { text: "“{guests.request}”", style: Style { italic: true } },
  ])

  var needs: List<Text> = ["room for {guests.party}"]
  for need in guests.needs { needs.push(need.title) }
  ui.row(() => {
    look.line([
      Run { text: "Need ", style: muted },
      Run { text: needs.join(", ") },
      Run { text: "   Wish for ", style: muted },
      Run { text: guests.wishes.map(wish => wish.title).join(", ") },
    ])

    ui.spacer()
    if is_coached { look.coached_mark() }
  })
}

// Returns the house that's highlighted.
fn house_table(known: Knowledge, shown: [Size], selected: Size?) -> Size {
  house_count = "  {shown.size} of {known.listings.size} houses"
  headings = Column.all.map(column => heading(column, house_count))
  row = shown.find_where(house => house == selected) else 0
  moved_to = ui.table_list("houses", headings, shown.size, row, (at, column) => {
    cell(known, shown[at], Column.all[column])
  })

  shown[moved_to]
}

fn cell(known: Knowledge, house: Size, column: Column) {
  entry = known.listings[house]
  found = known.viewing_of(house)?.grade
  match column {
    :house => ui.label("{marker(known, house)} {entry.house.name}")
    :sleeps => ui.label("{entry.house.sleeps}", align: :right)
    :features => ui.label(feature_letters(entry.house.features))
    :fee => ui.label(if found is none { money(entry.fee) } else { "paid" }, align: :right)
    :poor => outcome_cell(entry, :poor, found)
    :fair => outcome_cell(entry, :fair, found)
    :great => outcome_cell(entry, :great, found)
  }
}

fn marker(known: Knowledge, house: Size) -> Char {
  if known.best()?.house == house { '★' } else if known.has_viewed(house) { '✓' } else { ' ' }
}

fn feature_letters(features: [Feature]) -> Text {
  Feature.all.map(feature => "{if features.has(feature) { feature.letter } else { '·' }}").join("")
}

fn outcome_cell(entry: Listing, grade: Grade, found: Grade?) {
  outcome = entry.odds.outcome(grade)
  percent = "{outcome.percent}%"
  (text, style) = if found is none {
    ("{money(outcome.value)} {percent.pad_start(3)}", grade_style(grade))
  } else if found == grade {
    ("{money(outcome.value)}   ✓", Style { ..grade_style(grade), bold: true })
  } else {
    ("-", muted)
  }

  ui.label(text, style: style, align: :right)
}

fn standing(known: Knowledge) -> Text {
  best = known.best() else return "Nothing viewed yet. You have to view a house before you book it."
  value = known.value_of(best)
  name = known.listings[best.house].house.name
  "★ {name} {money(value)} - fees {money(known.fees())} = {money(value - known.fees())} if you stop now"
}
