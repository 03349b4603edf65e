// These tests check that Esc and the key after it are two keys. main.tests has the cases that
// depend on timing.
import ./keystrokes { down, escape, right, routes_to_each_screen }
import ./player { Player }

// What a terminal sends for each key, but for the two that may begin a longer key after Esc.
fn keys_after_escape() -> List<Text> {
  var keys: List<Text> = ["é"]
  for byte in u8(0)..128 {
    if byte is not '[' | 'O' { keys.push("{Char(byte)}") }
  }

  named = "[A [B [C [D [H [F [Z [2~ [3~ [5~ [6~ [1;5B OA OB OC OD OP"
  keys + named.words().map(name => "{escape}{name}")
}

test "on every screen, Esc and another key do the same together as they do slowly" {
  set_time_limit(120s)
  scrolled = "v{down}".repeat(20)
  others: List<Text> = ["vq", "vbq", "vaq", "v?q", scrolled, "{scrolled}b\r{right}"]
  var start = Player.new(1)
  _ = start.press(each(routes_to_each_screen + others))
  _ = start.press(each("", "?"))
  var escaped = copy start
  _ = escaped.press(escape)
  for key in keys_after_escape() {
    var slow = copy escaped, quick = copy start
    expect quick.press("{escape}{key}") == slow.press(key)
    expect quick.state == slow.state and quick.session.has_quit() == slow.session.has_quit()
    expect quick.selected_row() == slow.selected_row()
  }
}
