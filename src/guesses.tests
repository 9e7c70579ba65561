// Landing a guess, judging it by the surveys, and comparing two.
import ./calendar
import ./player { Player, screen_after }
import ./reading { lines_in, tile }

// In valley 1, the spring of 2021 is dry, and its autumn wind blows 5 east.
test "a guess lands, and spreads as it's stepped forward" {
  var player = Player.new()
  landed = player.press_at("B6", "\r")
  expect landed.contains("Guess A: B6 in 2020, 1 patch") and tile(landed, "B6") == "6@"
  expect landed.contains("Winter 2020: the weed comes ashore at B6.")
  expect tile(player.press(".."), "G6") == ". "
  expect tile(player.press("."), "G6") == "5+"
  expect tile(player.press("."), "G6") == "5 "
  expect tile(player.press(",,"), "G6") == ". "
}

test "a landing off the floodplain is refused, and the guess is kept" {
  var player = Player.new()
  _ = player.press("\r")
  refused = player.press_at(each("M1", "M11"), "\r")
  expect refused.contains("came ashore on a bank") and refused.contains("Guess A: M9 in 2020")
  expect not player.press("h").contains("came ashore on a bank")
}

test "changing the year lands the guess again, within the years that are open" {
  expect screen_after("]").contains("Enter lands one in 2021")
  expect screen_after("\rlt]").contains("Guess A: M9 in 2021, 1 patch")
  expect screen_after("\r]]]").contains("Guess A: M9 in 2022")
  expect screen_after("\r[[").contains("between 2019 and 2022")
}

test "each survey is marked once the guess has settled it" {
  var player = Player.new()
  found = player.app.inquiry.surveys[0]
  name = found.place.name()
  age = found.age else panic("the first survey is of an old patch")
  expect tile(player.press(""), name) == "{age}?"
  expect tile(player.press_at("A12", "\r"), name) == "{age}?"

  today = player.press("t")
  expect not today.replace("? help", "").contains("?")
  for index, each_survey in player.app.inquiry.surveys {
    guessed = player.app.weed_at(calendar.today).age(each_survey.place)
    mark = if guessed == each_survey.age { "✓" } else { "✗" }
    expect tile(today, each_survey.place.name()).ends_with(mark)
    expect lines_in(today, :survey_marks)[index] == mark
  }
}

test "surveys that aren't due yet don't count against a guess" {
  var player = Player.new()
  expect player.press_at("T7", "\r").contains("1 patch, 0✓ 0✗ so far")
  expect player.press("t,").contains("4✓ 0✗ so far")
  expect player.press(".").contains("fits 6 of 6")
}

test "Tab switches between two guesses, and each keeps its own year" {
  expect screen_after("\r\t").contains("Guess B: none yet")
  expect screen_after("\r\t]l\r").contains("Guess B: N9 in 2021")
  expect screen_after("\r\t]l\r").contains("Tab Guess A (M9 2020)")
  expect screen_after("\r\t]l\r\t[").contains("Guess A: M9 in 2019")
}

test "comparing shows both ages wherever the two guesses differ today" {
  expect screen_after("\rc").contains("Comparing takes two guesses")
  expect screen_after("\r\t\rc").contains("The two leave the same valley today.")

  compared = screen_after("\r\tl\rc")
  expect compared.contains("the age in Guess B, then in Guess A")
  expect tile(compared, "M9") == "56" and tile(compared, "N9") == "65"
  expect not screen_after("\r\tl\rc" + each("c", ",", "\r")).contains("They differ")
}
