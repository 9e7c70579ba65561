// Playing through to a report. dialogs.tests checks the words of the ending for every landing.
import ./calendar
import ./keyboard { escape }
import ./player { Player, screen_after }
import ./reading { dialog_text }

// Valley 1's weed landed at T7 in 2020, but U6 in 2020, U7 in 2019 and O13 in 2019 fit its opening
// surveys too.
test "surveying between guesses that fit leads to a win" {
  var player = Player.new()
  expect player.press_at("U6", "\rt").contains("fits 6 of 6")
  expect dialog_text(player.press("r")).contains("one of 4 histories")
  expect player.press_at("U6", "n\t").contains("Guess B: none yet")
  expect player.press_at("T7", "\rc").contains("They differ in 58 squares")
  expect player.press_at("U6", "sy").contains("Survey of U6: 4 years. That rules out 2 histories.")
  expect player.press_at("O14", "sy").contains("1 history fits · 1 survey left")
  expect dialog_text(player.press("\tr")).contains("disagrees with a survey")
  expect dialog_text(player.press("n\tr")).contains("the only history that fits")

  won = player.press("y")
  expect won.contains("You found the source") and dialog_text(won).contains("You used 2 surveys.")
  _ = player.press("\r")
  expect player.wait(30).contains("Truth: T7 in 2020") and player.app.when == calendar.today
}

test "a different landing that reproduces the valley wins" {
  var player = Player.new(valley: 29)
  won = player.press_at("E13", "\rry")
  expect won.contains("You found the source")
  expect dialog_text(won).contains("ashore at E10 in 2020. A flood washed away the difference")
}

test "a guess that only fits the surveys loses, and can be compared with the truth" {
  var player = Player.new()
  lost = player.press_at("U6", "\rry")
  expect lost.contains("The team digs in the wrong place")
  expect dialog_text(lost)
    .contains("ashore at T7 in 2020. Your report, U6 in 2020, gets 58 squares")
  expect player.press("\rc").contains("the age in Truth, then in Report")

  closed = player.press(each("\r", "]", "s", "r"))
  expect closed.contains("The report is in.") and closed.contains("Truth: T7 in 2020")
}

test "a report of the right square in the wrong year isn't called the wrong place" {
  var player = Player.new()
  lost = player.press_at("T7", "]\rry")
  expect dialog_text(lost).contains("ashore at T7 in 2020. Your report, T7 in 2021, gets 102")
  expect not lost.contains("wrong place")
}

test "the ending ignores the game's keys, and Esc plays the truth from its landing to today" {
  var player = Player.new(valley: 777)
  ending = player.press_at("K9", "]\rry")
  for key in ["s", "b", "?", "p"] { expect player.press(key) == ending }
  expect player.wait(2) == ending

  closed = player.press(escape)
  expect closed.contains("Truth: N8 in 2021") and closed.contains("Winter 2021")
  expect player.wait(19).contains("Autumn 2026")

  today = player.wait(1)
  expect today.contains("Today")
  expect today.lines().last() is some(line) and line.starts_with("Tab Report (K9 2021)")
}

test "after the report, the records mark the year of the landing that's on the map" {
  expect screen_after("]\rry\r").contains("2020@") and screen_after("]\rry\r\t").contains("2021@")
}
