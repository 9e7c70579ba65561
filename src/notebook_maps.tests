// These read the notebook's maps off the screen, as the player does.
import ./fixtures { landing, square }
import ./grid
import ./playing { Player, player_with_three_rows, tile, tiles }

// Each square that shows anything but its ground or a survey, as in "N8 6".
fn marks(screen: Str) -> List<Text> {
  shown = tiles(screen)
  grid.places.filter_map(place => {
    is_ground = ["~~", ": ", ". ", "  ", "^^"].has(shown[place.index()])
    if is_ground or shown[place.index()].char_list()[1] is '✓' | '✗' | '?' { return none }
    "{place.name()} {shown[place.index()].trim()}"
  })
}

// The three lines below the map, without the panel beside them.
fn lines_below(screen: Str) -> List<Text> {
  screen.lines()[18..21].map(line => {
    "{line.pad_end(80).char_list()[..51].map(cell => "{cell}").join("").trim_end()}"
  })
}

test "m shows each tried square's best count over the ground, and its years at the cursor" {
  var player = player_with_three_rows()
  mapped = player.press(each("", ",,", "p") + "m")
  expect marks(mapped) == ["N8 6", "K9 3"] and tile(mapped, "N6") == "3✓"
  expect lines_below(mapped)[1] == "2021 fits 6" and not player.app.is_playing
  expect lines_below(player.press_at("K9", ""))[1] == "2020 fits 2, 2021 fits 3"
  expect lines_below(player.press("h"))[1] == "You haven't tried a landing here."
}

test "all four years of a square fit below the map, earliest first" {
  var player = Player.new(valley: 777)
  mapped = player.press_at("N8", "]]\r[[[m")
  expect lines_below(mapped)[1] == "2019 fits 2, 2020 fits 3, 2021 fits 6, 2022 fits 3"
  expect marks(mapped) == ["N8 6"]
}

test "m shows just the ground until something is tried" {
  var player = Player.new()
  mapped = player.press("m")
  expect marks(mapped) == [] and mapped.contains("Each square you've tried")
}

test "a survey updates m at once, and covers the count on its own square" {
  var player = player_with_three_rows()
  expect marks(player.press_at("X6", "msn")) == ["N8 6", "K9 3"]
  expect marks(player.press("sy")) == ["N8 7", "K9 4"]

  covered = player.press_at("N8", "sy")
  expect tile(covered, "N8") == "5✓" and lines_below(covered)[1] == "2021 fits 8"
}

// N8 and M9 both fit in 2021, and the cursor ends on M9.
fn player_with_two_that_fit() -> Player {
  var player = player_with_three_rows()
  _ = player.press_at("M9", "\t\r")
  player
}

test "a map of today ends at its own key, or at a landing, a step or play" {
  var player = player_with_two_that_fit()
  for key in ["c", "m"] {
    for ending in [key, "\r", "]", "[", ".", ",", "p", "t", "1", "rn", "b\r"] {
      player.guess(landing("M9", 2021))
      player.jump_to(square("M9"))
      _ = player.press(key)
      expect player.app.layer != :guess
      _ = player.press(ending)
      expect player.app.layer == :guess
    }
  }
}

test "a map of today lasts through moves, Tab, refusals and a look at the notebook" {
  var player = player_with_two_that_fit()
  before = player.press(each("c", "m"))
  _ = player.press_at("K11", "\rs\t\tbjbb\x1b")
  expect player.press_at("M9", "") == before
}

test "only one map of today shows at a time" {
  var player = player_with_two_that_fit()
  (first, second) = each(("c", "m"), ("m", "c"))
  plain = player.press("t")
  alone = player.press(second)
  expect player.press(second + first + second) == alone and player.press(second) == plain
}
