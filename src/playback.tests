// Stepping and playing through the seasons.
import ./calendar
import ./keyboard { escape, key_for }
import ./player { Player, screen_after }
import ./view { time_per_season }

test "the seasons step back and forth, and stop at both ends" {
  expect screen_after(". ").contains("Today, the last day of 2026.")
  expect screen_after(",").contains("Autumn 2026: the wind blows seed")
  expect screen_after(",".repeat(40)).contains("Spring 2019:")
  expect screen_after(",".repeat(40) + ". .").contains("Winter 2019:")
  expect screen_after(",,,t").contains("Today")
}

test "playing runs to today, can be paused, and starts again from the landing" {
  var player = Player.new()
  _ = player.press("\rp")
  expect player.wait(2).contains("Summer 2021")
  _ = player.press("p")
  expect player.wait(2).contains("Summer 2021")
  _ = player.press("p")
  expect player.wait(30).contains("Today") and not player.app.is_playing
  expect player.press("p").contains("Winter 2020")
}

test "with no guess, p plays every season on record, and notes no landing" {
  var player = Player.new(valley: 777)
  var screen = player.press("p")
  for year in 2019..=2026 {
    for season in ["Spring", "Summer", "Autumn", "Winter"] {
      is_today = year == 2026 and season == "Winter"
      expect screen.contains(if is_today { "Today" } else { "{season} {year}:" })
      screen = player.wait(1)
    }
  }

  expect player.press("b").contains("· 0 landings tried")
}

test "a history that's playing waits behind any box, and then plays on" {
  (opening, closing) =
    each(("?", escape), ("s", "n"), ("n", "n"), ("q", "n"), ("?q", "n"), ("s", "y"), ("b", "b"))
  var player = Player.new(valley: 777)
  before = player.press_at("K9", "]\rp" + opening)
  _ = player.wait(5s.ms() / time_per_season.ms() + 1)
  expect player.press("") == before

  closed = player.press(closing)
  expect closed.contains("Guess A: K9 in 2021, 1 patch") and player.app.when.year == 2021
  expect closed.contains(if closing == "y" { "Survey of K9" } else { "Winter 2021" })

  _ = player.press("h")  // Any key clears the survey's message.
  expect player.wait(1).contains("Spring 2022")
  expect player.wait(18).contains("Autumn 2026") and player.wait(1).contains("Today")
}

test "a history that's paused stays paused when the help or a question closes" {
  var player = Player.new(valley: 777)
  before = player.press_at("K9", "]\r" + each("", "pp"))
  _ = player.press(each("?", "s", "n", "q"))
  _ = player.wait(2)
  expect player.press(escape) == before and player.wait(2) == before
  expect before.contains("Winter 2021")
}

test "asking to report ends a history that's playing, even if the player backs out" {
  var player = Player.new(valley: 777)
  today = player.press_at("K9", "]\rprn")
  expect today.contains("Today") and today.contains("212 patches, fits 3 of 6")
  expect player.wait(5) == today
}

test "after any keys, a beat plays one season, unless it's paused or a box is open" (
  choices: List<u8>,
) {
  set_time_limit(120s)
  var player = Player.new()
  _ = player.press("\rp")
  for choice in choices.first_items(20) {
    _ = player.press(key_for(choice))
    is_watching = player.app.is_playing and player.app.dialog is none
    (season, was_playing) = (player.app.when.index(), player.app.is_playing)
    _ = player.wait(1)
    expect player.app.when.index() == season + if is_watching { 1 } else { 0 }
    expect player.app.is_playing == (was_playing and player.app.when != calendar.today)
  }
}
