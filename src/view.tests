// These tests play the game by its keys, with no terminal.
import extra/tui { Frame }
import ./listing { Odds }

const down = "\x1b[B"

type Player { state: Game, session: ui.Session }

fn Player.new(seed: u64) -> Player {
  Player { state: Game.new(seed), session: ui.Session.new((80, 24)) }
}

fn Player.frame(edit self) -> Frame {
  @session.render((edit provider) => with ui.View = edit provider { show(edit @state) })
}

// Types the keys, and returns the text that's then on the screen.
fn Player.press(edit self, keys: Str) -> Text {
  @session.send_keys(keys)
  @frame().text()
}

fn Player.selected_row(edit self) -> Text { ui.highlighted_text(@frame()) }

test "each row shows a house's fee and all of its odds" {
  var player = Player.new(1)
  _ = player.press(down)
  entry = player.state.listings[1]
  row = player.selected_row().replace(",", "").words().list().join(" ")
  Odds { poor, fair, great } = entry.odds
  expect row.starts_with(entry.house.name)
  expect row.ends_with(
    "${entry.fee} ${poor.value} {poor.percent}% ${fair.value} {fair.percent}% ${great.value} {great.percent}%"
  )
}
