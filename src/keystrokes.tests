// What a terminal sends for each key, and the runs of keys that many tests type.

pub const up = "\x1b[A"
pub const down = "\x1b[B"
pub const right = "\x1b[C"
pub const left = "\x1b[D"
pub const home = "\x1b[H"
pub const end = "\x1b[F"
pub const page_up = "\x1b[5~"
pub const page_down = "\x1b[6~"
pub const shift_tab = "\x1b[Z"
pub const escape = "\x1b"
pub const ctrl_c = "\x03"
pub const ctrl_z = "\x1a"

// Views the highlighted house, books it, and leaves the debrief.
pub const quick_family = "vb\rn"
pub const quick_season = quick_family.repeat(6)

// Views every house, from the top of the list.
pub const view_all = "v{down}".repeat(40)

// The keys that lead to each kind of screen.
pub const routes_to_each_screen: List<Text> = [
  "",
  "?",
  "rdlpswu",
  "v{down}v{down}",
  "v{down}vb",
  "tvt",
  "v{down}a",
  "vb\r",
  quick_family,
  quick_season,
]
