import ./deduction
import ./fixtures { landing }
import ./grid
import ./keyboard { arrows, escape, printable_except }
import ./player { Player }
import ./puzzle
import ./reading { dialog_text, tile }

test "no key but y spends a survey or the report, or leaves the search" {
  var player = Player.new()
  asking = each("s", "r", "n", "q")
  _ = player.press(if asking == "r" { "]]\rr" } else { asking })
  asked = player.app.dialog
  expect asked is some(:confirm(_))

  before = player.press("")
  expect player.press(printable_except("yn") + "\r\t" + arrows) == before
  expect player.app.dialog == asked and not player.session.has_quit()
}

test "the question about a survey says how many are left" {
  var player = Player.new()
  for left in ["3 surveys", "2 surveys", "1 survey"] {
    expect player.press("ls").contains("You have {left} left.")
    _ = player.press("y")
  }
}

// Valley 1's weed landed at T7 in 2020, and a survey of U6 leaves one other history.
test "the question about a report names the guess, and doesn't call one of two histories certain" {
  var player = Player.new()
  _ = player.press_at("T7", "\rt")
  expect tile(player.press_at("U6", "sy"), "U6") == "4✓"

  asked = player.press("r")
  expect asked.contains("Report T7 in 2020?") and dialog_text(asked).contains("one of 2 histories")
  expect dialog_text(player.press("y"))
    .contains("Your report matches the valley, patch for patch. You used 1 survey.")
}

test "a report of the right square in the wrong year isn't called the wrong place" {
  var player = Player.new()
  lost = player.press_at("T7", "]\rry")
  expect dialog_text(lost).contains("ashore at T7 in 2020. Your report, T7 in 2021, gets 102")
  expect not lost.contains("wrong place")
}

// In valley 29, a flood lets a second landing win.
test "whatever is reported, the ending says truly how it went" {
  (number, source) = each((1, landing("T7", 2020)), (29, landing("E10", 2020)))
  dealt = puzzle.deal(u32(number))
  truth = weed_today(dealt.valley, source)
  for reported in deduction.all_landings(dealt.valley) {
    var search = copy dealt
    search.file_report(reported)
    (title, story) = outcome_words(search)
    today = weed_today(dealt.valley, reported)
    wrong = grid.places.count(place => today.age(place) != truth.age(place))

    expect story.starts_with("The weed came ashore at {source.name()}.")
    expect title.contains("found") == (wrong == 0)
    expect title.contains("wrong place") == (wrong > 0 and reported.place != source.place)
    expect title.contains("wrong year") == (wrong > 0 and reported.place == source.place)
    expect story.contains("gets {wrong} square") == (wrong > 0)
    expect story.contains("A flood washed away") == (wrong == 0 and reported != source)
  }
}

test "n and Esc back out of each question, and it costs nothing" {
  var player = Player.new()
  before = player.press("\rt")
  expect player.press(each("s", "r", "n", "q", "?q")).contains("y yes   n no")
  expect player.press(each("n", escape)) == before and not player.session.has_quit()
}
