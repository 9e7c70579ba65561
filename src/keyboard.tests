// What a terminal sends for each key.

pub const up = "\x1b[A"
pub const down = "\x1b[B"
pub const right = "\x1b[C"
pub const left = "\x1b[D"
pub const arrows = up + down + right + left
pub const page_up = "\x1b[5~"
pub const page_down = "\x1b[6~"
pub const escape = "\x1b"

// Every printable key but these, once each.
pub fn printable_except(left_out: Str) -> Text {
  var keys = ""
  for code in Int(' ')..=Int('~') {
    key = "{Char(u8(code))}"
    if not left_out.contains(key) { keys.add(key) }
  }

  keys
}

// Keys that the game takes. They leave out y, so they agree to nothing.
pub const game_keys = "hjkl\r[].,pt\tcbmdsrnq179?" + escape

// Turns a generated number into one of them.
pub fn key_for(choice: u8) -> Text { "{Char(game_keys.bytes[choice % game_keys.size])}" }
