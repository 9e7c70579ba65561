// These tests play the game through its keys, with no terminal.

type Player { app: App, session: ui.Session }

fn Player.new(size: (Int, Int) = (80, 24)) -> Player {
  Player { app: App.new(1), session: ui.Session.new(size) }
}

// Types these keys, and returns the text on the screen.
fn Player.press(edit self, keys: Str) -> Text {
  @session.send_keys(keys, uses_alt: false)
  @session.render((edit provider) => with ui.View = edit provider { show(edit @app) }).text()
}

fn screen_after(keys: Str) -> Text {
  var player = Player.new()
  player.press(keys)
}

test "arrows and hjkl move the cursor, which stops at the edge" {
  expect screen_after("").contains("M9 ")
  expect screen_after("\x1b[A\x1b[C").contains("N8 ")
  expect screen_after("hjj").contains("L11 ")
  expect screen_after("h".repeat(30) + "k".repeat(30)).contains("A1 ")
}

test "a small terminal is asked to grow" {
  var player = Player.new(each((79, 24), (80, 23)))
  expect player.press("").contains("at least 80 by 24")
}

test "the seasons step back and forth, and stop at both ends" {
  expect screen_after(". ").contains("Today, the last day of 2026.")
  expect screen_after(",").contains("Autumn 2026: the wind blows seed")
  expect screen_after(",".repeat(40)).contains("Spring 2019:")
  expect screen_after(",".repeat(40) + ". .").contains("Winter 2019:")
  expect screen_after(",,,t").contains("Today")
}
