// Plays the game by its keys, with no terminal.
import random { Rng }
import extra/term_ui as ui
import extra/tui { Event, Frame, Key, Mods, MouseAction, MouseEvent }
import ./expert
import ./game { Game }
import ./keystrokes { down, home }
import ./review { Ledger }
import ./view

// What the game sends to put the terminal's own screen back.
pub const leave_screen = "\x1b[?1049l"

pub data Player { state: Game, session: ui.Session }

pub fn Player.new(seed: u64) -> Player {
  Player { state: Game.new(seed), session: ui.Session.new((80, 24)) }
}

pub fn Player.frame(edit self) -> Frame {
  @session.render((edit provider) => with ui.View = edit provider { view.show(edit @state) })
}

// Types the keys, and returns the text that's then on the screen.
pub fn Player.press(edit self, keys: Str) -> Text {
  @session.send_keys(keys, uses_alt: view.options.uses_alt)
  @frame().text()
}

// Resizes the window, types any keys before it's drawn again, and returns the text on the screen.
pub fn Player.resize(edit self, columns: Int, rows: Int, keys: Str = "") -> Text {
  @session.resize((columns, rows))
  @press(keys)
}

// Makes the window too small, and then large enough again.
pub fn Player.shrink_and_restore(edit self, columns: Int, rows: Int) {
  _ = @resize(columns, rows)
  _ = @resize(80, 24)
}

// The title bar is in reverse too, and comes first.
pub fn Player.selected_row(edit self) -> Text {
  ui.highlighted_text(@frame()).lines().last() else panic("nothing is highlighted")
}

// Returns the screen after a key or a click.
pub fn Player.send(edit self, event: Event) -> Frame {
  @session.send_event(event)
  @frame()
}

// Returns the text on the screen after a click. Rows and columns count from 1 here.
pub fn Player.click(edit self, row: Int, column: Int) -> Text {
  actions: List<MouseAction> = [:press(:left), :release(:left)]
  for act in actions {
    _ = @send(:mouse(MouseEvent { act, column: column - 1, row: row - 1, mods: :plain }))
  }

  @press("")
}

// Returns every key and click that the screen listens for but q, including any that are added
// later.
pub fn Player.events(edit self) -> List<Event> {
  _ = @frame()
  @session.active_events().filter(event => event is not :key(:char('q'), _))
}

// Draws one of `events`.
pub fn Player.random_event(edit self, edit rng: Rng) -> Event {
  rng.choice(@events()) else panic("no key works")
}

// A screen could take a key without listing it, so this adds every character.
pub fn Player.events_and_characters(edit self) -> List<Event> {
  var events = @events()
  for byte in u8(32)..127 { events.push_unique(:key(:char(Char(byte)), :plain)) }
  events
}

// Every key but Ctrl-C, alone and with Shift, Alt or Ctrl, whether or not a screen lists it.
pub fn every_key() -> List<Event> {
  var keys: List<Key> = [:enter, :tab, :backspace, :escape, :up, :down, :left, :right]
  keys.append([:home, :end, :page_up, :page_down, :insert, :delete, :function(1)])
  for byte in u8(32)..127 { keys.push(:char(Char(byte))) }
  held: List<Mods> = [:plain, :shift, :alt, :ctrl]
  keys
    .flat_map(key => held.map(mods => Event.key(key, mods)))
    .filter(event => event is not :key(:char('c'), :ctrl))
}

// Clicks and turns of the wheel on every row, inside a dialog and on both sides of it.
pub fn clicks() -> List<Event> {
  actions: List<MouseAction> = [:press(:left), :release(:left), :scroll_up, :scroll_down]
  var events = List<Event>()
  for row in 0..24 {
    for column in [2, 6, 45, 78] {
      for act in actions {
        events.push(:mouse(MouseEvent { act, column, row, mods: :plain }))
      }
    }
  }

  events
}

// Houses this family by the expert's moves, and returns the debrief.
pub fn Player.copy_expert(edit self) -> Text {
  for viewing in expert.play(@state.round.search).known.viewings {
    _ = @press("{home}{down.repeat(viewing.house)}v")
  }

  @press("b\r")
}

pub fn words_of(text: Str) -> Text { text.words().list().join(" ") }

// Returns the words of each line, without the borders and scroll bars.
pub fn lines_of(screen: Str) -> List<Text> {
  var text = copy screen
  for border in "╭╮╰╯─│┃".chars { text = text.replace("{border}", " ") }
  text.lines().map(line => words_of(line))
}

// Writes an amount as the screens should, without their code.
pub fn dollars(amount: Int) -> Text {
  if amount < 0 { return "-{dollars(-amount)}" }
  if amount < 1000 { "${amount}" } else { "${amount / 1000},{(amount % 1000).zero_pad(3)}" }
}

// Returns the figures that belong under Par, Choosing, Stopping, Luck and Score.
pub fn ledger_words(ledger: Ledger) -> Text {
  luck = ledger.score - ledger.par + ledger.loss
  plus = if luck > 0 { "+" } else { "" }
  stopping = ledger.too_soon + ledger.too_late
  judgment = "{dollars(stopping - ledger.loss)} {dollars(-stopping)}"
  "{dollars(ledger.par)} {judgment} {plus}{dollars(luck)} {dollars(ledger.score)}"
}

// Returns the value that the player's nth viewing found, counting from 0.
pub fn Player.found(self, nth: Size) -> Int {
  @state.round.search.known.value_of(@state.round.search.known.viewings[nth])
}

pub fn Player.fee(self, house: Size) -> Int { @state.round.search.known.listings[house].fee }

// Returns the last word of the line that begins with `start`.
pub fn last_figure(screen: Str, start: Str) -> Text {
  line = screen.lines().first_where(each => each.trim().starts_with(start)) else panic("no {start}")
  line.words().last() else panic("it's blank")
}
