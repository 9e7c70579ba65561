import ./deduction
import ./fixtures { landing }
import ./grid
import ./keyboard { arrows, escape, printable_except }
import ./player { Player, screen_after }
import ./puzzle
import ./reading { dialog_text, tile }

test "no key but y spends a survey or the report, or leaves the search" {
  var player = Player.new()
  asking = each("s", "r", "n", "q")
  _ = player.press(if asking == "r" { "]]\rr" } else { asking })
  asked = player.app.dialog
  expect asked is some(:confirm(_))

  before = player.press("")
  expect player.press(printable_except("yn") + "\r\t" + arrows) == before
  expect player.app.dialog == asked and not player.session.has_quit()
}

test "n and Esc back out of each question, and it costs nothing" {
  var player = Player.new()
  before = player.press("\rt")
  expect player.press(each("s", "r", "n", "q", "?q")).contains("y yes   n no")
  expect player.press(each("n", escape)) == before and not player.session.has_quit()
}

test "a survey is asked about first, and only y spends it" {
  expect screen_after("s").contains("Survey M9?")
  expect screen_after(each("sn", "s" + escape + "h", "ss\rn")).contains("3 surveys left")
  expect screen_after("sy").contains("2 surveys left") and screen_after("sy").contains("7 M9")
}

test "a survey that can't be made says why" {
  expect screen_after("sys").contains("already been surveyed")
  expect screen_after("jjs").contains("Nothing grows there")
  expect screen_after("sylsylsyls").contains("no surveys left")
}

test "with no surveys left, a repeat is still called a repeat, but the river isn't called barren" {
  var player = Player.new(valley: 777)
  for name in ["H8", "P6", "A1"] { _ = player.press_at(name, "sy") }
  expect player.press_at("N6", "s").contains("That square has already been surveyed.")
  expect player.press_at("K11", "s").contains("There are no surveys left.")
}

test "the question about a survey says how many are left" {
  var player = Player.new()
  for left in ["3 surveys", "2 surveys", "1 survey"] {
    expect player.press("ls").contains("You have {left} left.")
    _ = player.press("y")
  }
}

test "there's nothing to report without a guess" {
  expect screen_after("r").contains("no guess to report")
}

// Valley 1's weed landed at T7 in 2020, and a survey of U6 leaves one other history.
test "the question about a report names the guess, and doesn't call one of two histories certain" {
  var player = Player.new()
  _ = player.press_at("T7", "\rt")
  expect tile(player.press_at("U6", "sy"), "U6") == "4✓"

  asked = player.press("r")
  expect asked.contains("Report T7 in 2020?") and dialog_text(asked).contains("one of 2 histories")
  expect dialog_text(player.press("y"))
    .contains("Your report matches the valley, patch for patch. You used 1 survey.")
}

// In valley 29, a flood lets a second landing win.
test "whatever is reported, the ending says truly how it went" {
  (number, source) = each((1, landing("T7", 2020)), (29, landing("E10", 2020)))
  dealt = puzzle.deal(u32(number))
  truth = weed_today(dealt.valley, source)
  for reported in deduction.all_landings(dealt.valley) {
    var search = copy dealt
    search.file_report(reported)
    (title, story) = outcome_words(search)
    today = weed_today(dealt.valley, reported)
    wrong = grid.places.count(place => today.age(place) != truth.age(place))

    expect story.starts_with("The weed came ashore at {source.name()}.")
    expect title.contains("found") == (wrong == 0)
    expect title.contains("wrong place") == (wrong > 0 and reported.place != source.place)
    expect title.contains("wrong year") == (wrong > 0 and reported.place == source.place)
    expect story.contains("gets {wrong} square") == (wrong > 0)
    expect story.contains("A flood washed away") == (wrong == 0 and reported != source)
  }
}

test "leaving asks first, unless the report is in" {
  (keys, has_quit) =
    each(("q", false), ("qn", false), ("qy", true), ("\rryq", true), ("\rry\rq", true))
  var player = Player.new()
  _ = player.press(keys)
  expect player.session.has_quit() == has_quit
}

test "a new valley starts from scratch" {
  expect screen_after("\rsynn").contains("2 surveys left")
  fresh = screen_after(each("\rsyny", "\rsyryn"))
  expect fresh.contains("3 surveys left") and fresh.contains("Guess A: none yet")
}

test "new valleys aren't all the same one" {
  var player = Player.new()
  titles = List.filled_by(4, _ => "{player.press("ny").lines()[0]}")
  expect Set.of(titles).size > 1
}
