// These read the notebook's maps off the screen, as the player does.
import ./deduction
import ./fixtures { landing, square }
import ./keyboard { escape, page_down }
import ./player { Player, player_with_three_rows }
import ./reading { lines_in, marks, tally, tile, tiles }

test "m shows each tried square's best count over the ground, and its years at the cursor" {
  var player = player_with_three_rows()
  mapped = player.press(each("", ",,", "p") + "m")
  expect marks(mapped) == ["N8 6", "K9 3"] and tile(mapped, "N6") == "3✓"
  expect lines_in(mapped, :below_map)[1] == "2021 fits 6" and not player.app.is_playing
  expect lines_in(player.press_at("K9", ""), :below_map)[1] == "2020 fits 2, 2021 fits 3"
  expect lines_in(player.press("h"), :below_map)[1] == "You haven't tried a landing here."
}

test "all four years of a square fit below the map, earliest first" {
  var player = Player.new(valley: 777)
  mapped = player.press_at("N8", "]]\r[[[m")
  expect lines_in(mapped, :below_map)[1] == "2019 fits 2, 2020 fits 3, 2021 fits 6, 2022 fits 3"
  expect marks(mapped) == ["N8 6"]
}

test "m shows just the ground until something is tried" {
  var player = Player.new()
  mapped = player.press("m")
  expect marks(mapped) == [] and mapped.contains("Each square you've tried")
}

test "a survey updates m at once, and covers the count on its own square" {
  var player = player_with_three_rows()
  expect marks(player.press_at("X6", "msn")) == ["N8 6", "K9 3"]
  expect marks(player.press("sy")) == ["N8 7", "K9 4"]

  covered = player.press_at("N8", "sy")
  expect tile(covered, "N8") == "5✓" and lines_in(covered, :below_map)[1] == "2021 fits 8"
}

// N8 and M9 both fit in 2021, and the cursor ends on M9.
fn player_with_two_that_fit() -> Player {
  var player = player_with_three_rows()
  _ = player.press_at("M9", "\t\r")
  player
}

test "a map of today ends at its own key, or at a landing, a step or play" {
  var player = player_with_two_that_fit()
  for key in ["c", "m", "d"] {
    for ending in [key, "\r", "]", "[", ".", ",", "p", "t", "1", "rn", "b\r"] {
      player.guess(landing("M9", 2021))
      player.jump_to(square("M9"))
      _ = player.press(key)
      expect player.app.layer != :guess
      _ = player.press(ending)
      expect player.app.layer == :guess
    }
  }
}

test "a map of today lasts through moves, Tab, refusals and a look at the notebook" {
  var player = player_with_two_that_fit()
  before = player.press(each("c", "m", "d"))
  _ = player.press_at("K11", "\rs\t\tbjbb" + escape)
  expect player.press_at("M9", "") == before
}

test "a digit ends a map of today only if its survey has a year to go to" {
  var player = Player.new(valley: 777)
  bare = player.press_at("K9", "]\rm5")
  expect player.app.cursor == square("G3") and bare.contains("survey: bare")
  expect bare.contains("Each square you've tried") and marks(bare) == ["K9 3"]

  for (digit, name) in [("1", "N6"), ("6", "A12")] {
    expect player.press(digit).contains("Spring 2023:") and player.app.cursor == square(name)
  }
}

test "only one map of today shows at a time" {
  var player = player_with_two_that_fit()
  (first, second) = each(("c", "m"), ("m", "d"), ("d", "c"), ("d", "m"))
  plain = player.press("t")
  alone = player.press(second)
  expect player.press(second + first + second) == alone and player.press(second) == plain
}

test "d is refused until two rows fit, and the map stays as it was" {
  var player = Player.new(valley: 777)
  expect player.press("d").contains("two histories that fit every survey. You've found 0 of 3.")

  player = player_with_three_rows()
  before = player.press(each("b" + escape, "m"))
  refused = player.press("d")
  expect refused.contains("You've found 1 of 3.") and tiles(refused) == tiles(before)
}

test "two landings that leave one valley aren't enough for d" {
  var player = Player.new(valley: 29)
  for name in ["E13", "E10"] { player.guess(landing(name, 2020)) }
  expect player.press("d").contains("You've found 1 of 3.")
  expect tally(player.press_at("J12", "\t]\rd")) == "31×2!"
}

test "d counts the answers of the rows that fit, and follows each find and survey" {
  var player = player_with_three_rows()
  _ = player.press("mbjjj\r")
  of_two = player.press_at("M9", "\t\rd")
  expect tally(of_two) == "70×2!" and not marks(of_two).any(mark => mark.starts_with("S5 "))
  expect lines_in(of_two, :below_map)[0] == "M9 meadow · 1 history is yet to be found"

  expect player.press_at("P12", "\t\rb").contains("Found 3 of 3 that fit · 5 landings tried")
  _ = player.press("bd")
  of_three = player.press_at("W1", "")
  expect tally(of_three) == "134×2 17×3!"
  expect tile(of_three, "S5") == "2 " and tile(of_three, "W1") == "3!"
  expect lines_in(of_three, :below_map) == [
    "W1 field · 0 histories are yet to be found",
    "N8 2021: 0 years · M9 2021: bare",
    "P12 2020: 2 years",
  ]

  surveyed = player.press_at("X6", "sy")
  expect surveyed.contains("Survey of X6: 1 year.") and tally(surveyed) == "70×2!"
  expect lines_in(surveyed, :below_map)[1..] == ["N8 2021: 1 year · M9 2021: 1 year", ""]
  expect lines_in(player.press("b"), :notebook)[..7] == [
    "Found 2 of 2 that fit · 5 landings tried",
    "  Survey    1234567",
    "> N8 2021   ✓✓✓✓✓✓✓ (7)",
    "  M9 2021   ✓✓✓✓✓✓✓ (7)",
    "  P12 2020  ✓✓✓✓✓✓✗ (6)",
    "  K9 2021   ✓✗✓✓✗✗✓ (4)",
    "  K9 2020   ✓✗✗✓✗✗✓ (3)",
  ]

  expect tile(player.press("bm"), "K9") == "4 "
}

test "a survey that leaves fewer than two rows ends d, and the truth is never added" {
  var player = Player.new(valley: 777)
  _ = player.press_at("P12", "\r")
  mapped = player.press_at("M9", "\t]\rd")
  expect tally(mapped) == "107×2!" and tile(mapped, "P6") == "2!"

  surveyed = player.press_at("P6", "sy")
  expect surveyed.contains("Survey of P6: 2 years.") and player.app.layer == :guess
  before = player.press("b")
  expect before.contains("Found 0 of 1 that fit · 2 landings tried")

  expect player.press("b\try").contains("The team digs in the wrong place")
  watching = player.press("\rt")
  expect watching.contains("Truth: N8 in 2021") and watching.contains("Tab Report (P12 2020)")
  expect player.press("b") == before
  expect player.press(each("", "j") + "\r").contains("The report is in.")
  expect player.press("hl") == watching
  expect marks(player.press("m")) == ["M9 6", "P12 6"]
  expect player.press("nb").contains("· 0 landings tried")
}

test "d can still be read after the report" {
  var player = player_with_two_that_fit()
  before = player.press("d")
  expect marks(player.press("ry\rd")) == marks(before)
}

test "the answers of four histories fit below the map" {
  var player = Player.new()
  for (name, year) in [("T7", 2020), ("U6", 2020), ("U7", 2019), ("O13", 2019)] {
    player.guess(landing(name, year))
  }

  expect lines_in(player.press_at("U6", "d"), :below_map) == [
    "U6 meadow · 0 histories are yet to be found",
    "T7 2020: 4 years · U6 2020: 6 years",
    "U7 2019: 6 years · O13 2019: 4 years",
  ]
}

test "with every landing tried, the last row can be reached and d still counts" {
  set_time_limit(120s)
  var player = Player.new(valley: 29)
  for tried in deduction.all_landings(player.app.inquiry.valley) { player.guess(tried) }

  var screen = player.press("b")
  expect screen.contains("Found 3 of 3 that fit · 576 landings tried")
  var seen = Set<Text>()
  for _ in 0..29 {
    expect not screen.contains("…")
    for line in lines_in(screen, :notebook)[2..21] { seen.add(line[2..]) }
    screen = player.press(page_down)
  }

  expect seen.size == 518 and screen.contains("row 518 of 518")
  expect lines_in(screen, :notebook)[20].starts_with(">")
  [dying] =
    seen.keys().filter(line => line.contains("more")) else panic("one row has too many to name")
  expect dying.contains("T5 2020") and dying.count(" 20") == 5 and dying.ends_with("and 15 more")
  expect tally(player.press("bd")) == "141×2 4×3!"
  expect marks(player.press("m")).size == 144 - 3  // Surveys cover three of the squares.
}
