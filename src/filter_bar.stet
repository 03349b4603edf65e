// The row of filters, and their keys.
import extra/term_ui as ui
import extra/tui { Run, Style }
import ./family { Family }
import ./house { Feature }
import ./look { accent, muted, plain }
import ./shortlist { Filter, Shortlist }

// Returns true if a key has changed the shortlist.
pub fn show(edit list: Shortlist, guests: Family) -> Bool {
  before = copy list
  ui.row(gap: 2, () => {
    switch(edit list, :room, "room")
    for feature in Feature.all { switch(edit list, :has(feature), feature.name) }
    switch(edit list, :upside, "upside")
    ui.label("by {list.order.title}", style: muted, align: :right, width: :fill)
  })

  if ui.is_pressed(:char('f'), help: "fit needs") { list.fit(guests) }
  if ui.is_pressed(:char('c'), help: "clear") { list.clear() }
  if ui.is_pressed(:char('o'), help: "order") { list.next_order() }
  list != before
}

// A filter's key is the first letter of its word.
fn switch(edit list: Shortlist, filter: Filter, word: Str) {
  is_on = list.filters.has(filter)
  style = if is_on { accent } else { plain }
  look.line([
    Run { text: if is_on { "● " } else { "○ " }, style },
    Run { text: word[..1], style: Style { ..style, bold: true, underline: true } },
    Run { text: word[1..], style },
  ])

  if ui.is_pressed(:char(Char(word[0]))) { list.toggle(filter) }
}
