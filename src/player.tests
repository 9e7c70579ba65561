// Plays the game through its keys, with no terminal.
import extra/term_ui as ui
import extra/tui
import ./app { App }
import ./fixtures { square }
import ./grid { Place }
import ./inquiry { Inquiry }
import ./puzzle
import ./spread { Landing }
import ./turn
import ./view { time_per_season }

pub data Player { app: App, session: ui.Session }

pub fn Player.new(size: (Int, Int) = (80, 24), valley: puzzle.ValleyNumber = 1) -> Player {
  Player { app: App.new(valley), session: ui.Session.new(size) }
}

pub fn Player.with_inquiry(inquiry: Inquiry) -> Player {
  Player { app: App.with_inquiry(1, inquiry), session: ui.Session.new((80, 24)) }
}

// Types these keys, and returns the text on the screen.
pub fn Player.press(edit self, keys: Str) -> Text { @frame_after(keys).text() }

// The same, but with the colors.
pub fn Player.frame_after(edit self, keys: Str) -> tui.Frame {
  @session.send_keys(keys, uses_alt: false)
  @session.render((edit provider) => with ui.View = edit provider { turn.run(edit @app) })
}

// Walks the cursor to a square, and then types these keys.
pub fn Player.press_at(edit self, name: Str, keys: Str) -> Text {
  (from, to) = (@app.cursor, square(name))
  across = (if to.column < from.column { "h" } else { "l" }).repeat((to.column - from.column).abs())
  down = (if to.row < from.row { "k" } else { "j" }).repeat((to.row - from.row).abs())
  @press(across + down + keys)
}

// Lets this many beats of playing go by.
pub fn Player.wait(edit self, beats: Size) -> Text {
  for _ in 0..beats {
    @session.advance(time_per_season)
    _ = @press("")
  }

  @press("")
}

// Every key draws the whole screen, so long tests use these two to get about without any.
pub fn Player.jump_to(edit self, place: Place) {
  while @app.cursor.column != place.column {
    @app.move_cursor(if @app.cursor.column < place.column { :east } else { :west })
  }

  while @app.cursor.row != place.row {
    @app.move_cursor(if @app.cursor.row < place.row { :south } else { :north })
  }
}

pub fn Player.guess(edit self, landing: Landing) {
  @app.shift_year(i8(landing.year - @app.landing_year))
  @app.land_at(landing.place)
}

// The screen after these keys, in a new game of valley 1.
pub fn screen_after(keys: Str) -> Text {
  var player = Player.new()
  player.press(keys)
}

// A player for each of these possible truths. They all have the dealt valley and its surveyed
// squares.
pub fn players_for(dealt: Inquiry, sources: [Landing]) -> List<Player> {
  opening = dealt.surveys.map(found => found.place)
  sources.map(source => Player.with_inquiry(Inquiry.new(dealt.valley, source, opening)))
}

// After these keys, every player sees the same text in the same colors.
pub fn expect_one_screen(edit players: List<Player>, keys: Str) {
  expected = players[0].frame_after(keys).runs()
  for at in 1..players.size { expect players[at].frame_after(keys).runs() == expected }
}

// In valley 777, guess A has tried K9 in 2020 and 2021, and the river. Guess B has N8 in 2021.
pub fn player_with_three_rows() -> Player {
  var player = Player.new(valley: 777)
  _ = player.press_at("K9", "\r]\r")
  _ = player.press_at("K11", "\r\t")
  _ = player.press_at("N8", "\r")
  player
}
