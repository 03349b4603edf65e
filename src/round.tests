// These tests play by the keys, and are here because they have to reach into a round.
import ./player { Player, down }

test "nothing on the screen depends on a house that hasn't been viewed" (
  seed: u64,
  choices: List<u8>,
) {
  var one = Player.new(seed), other = Player.new(seed), rng = random.new(seed)
  other.state.round.search = Search.new(one.state.round.search.known.listings, edit rng)
  keys: List<Text> = ["r", "d", "l", "p", "s", "w", "u", "f", "c", "o", "v", down, down]
  for choice in choices.first_items(20) {
    key = keys[choice % keys.size]
    _ = one.press(key)
    _ = other.press(key)
    if one.state.round.search.known != other.state.round.search.known { return }
    expect one.frame().runs() == other.frame().runs()
  }
}
