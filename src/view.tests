// These tests play the game through its keys, with no terminal.
import ./fixtures { fitting_landings, landing, square }
import ./help
import ./keyboard { down, escape, left, right, up }
import ./player { Player, expect_one_screen, players_for }
import ./puzzle
import ./reading { Area, dialog_text, lines_in, tile }
import ./spread

// Lets this many beats of playing go by.
fn Player.wait(edit self, beats: Size) -> Text {
  for _ in 0..beats {
    @session.advance(time_per_season)
    _ = @press("")
  }

  @press("")
}

fn screen_after(keys: Str) -> Text {
  var player = Player.new()
  player.press(keys)
}

test "arrows and hjkl move the cursor, which stops at the edge" {
  expect screen_after("").contains("M9 ")
  expect screen_after(up + right).contains("N8 ")
  expect screen_after("hjj").contains("L11 ")
  expect screen_after("h".repeat(30) + "k".repeat(30)).contains("A1 ")
}

test "a small terminal is asked to grow" {
  var player = Player.new(each((79, 24), (80, 23)))
  expect player.press("").contains("at least 80 by 24")
}

test "the seasons step back and forth, and stop at both ends" {
  expect screen_after(". ").contains("Today, the last day of 2026.")
  expect screen_after(",").contains("Autumn 2026: the wind blows seed")
  expect screen_after(",".repeat(40)).contains("Spring 2019:")
  expect screen_after(",".repeat(40) + ". .").contains("Winter 2019:")
  expect screen_after(",,,t").contains("Today")
}

// In valley 1, the spring of 2021 is dry, and its autumn wind blows 5 east.
test "a guess lands, and spreads as it's stepped forward" {
  var player = Player.new()
  landed = player.press_at("B6", "\r")
  expect landed.contains("Guess A: B6 in 2020, 1 patch") and tile(landed, "B6") == "6@"
  expect landed.contains("Winter 2020: the weed comes ashore at B6.")
  expect tile(player.press(".."), "G6") == ". "
  expect tile(player.press("."), "G6") == "5+"
  expect tile(player.press("."), "G6") == "5 "
  expect tile(player.press(",,"), "G6") == ". "
}

test "a landing off the floodplain is refused, and the guess is kept" {
  var player = Player.new()
  _ = player.press("\r")
  refused = player.press_at(each("M1", "M11"), "\r")
  expect refused.contains("came ashore on a bank") and refused.contains("Guess A: M9 in 2020")
  expect not player.press("h").contains("came ashore on a bank")
}

test "changing the year lands the guess again, within the years that are open" {
  expect screen_after("]").contains("Enter lands one in 2021")
  expect screen_after("\rlt]").contains("Guess A: M9 in 2021, 1 patch")
  expect screen_after("\r]]]").contains("Guess A: M9 in 2022")
  expect screen_after("\r[[").contains("between 2019 and 2022")
}

test "playing runs to today, can be paused, and starts again from the landing" {
  var player = Player.new()
  _ = player.press("\rp")
  expect player.wait(2).contains("Summer 2021")
  _ = player.press("p")
  expect player.wait(2).contains("Summer 2021")
  _ = player.press("p")
  expect player.wait(30).contains("Today") and not player.app.is_playing
  expect player.press("p").contains("Winter 2020")
}

test "a history that's playing waits while the notebook is open" {
  var player = Player.new()
  before = player.press("\rpb")
  expect player.wait(5) == before and player.press("b").contains("Winter 2020")
  expect player.wait(2).contains("Summer 2021")
}

test "a history that's playing waits behind the help or a question, and then plays on" {
  (opening, closing) =
    each(("?", escape), ("s", "n"), ("n", "n"), ("q", "n"), ("?q", "n"), ("s", "y"))
  var player = Player.new(valley: 777)
  before = player.press_at("K9", "]\rp" + opening)
  _ = player.wait(5s.ms() / time_per_season.ms() + 1)
  expect player.press("") == before

  closed = player.press(closing)
  expect closed.contains("Guess A: K9 in 2021, 1 patch") and player.app.when.year == 2021
  expect closed.contains(if closing == "y" { "Survey of K9" } else { "Winter 2021" })

  _ = player.press("h")  // Any key clears the survey's message.
  expect player.wait(1).contains("Spring 2022")
  expect player.wait(18).contains("Autumn 2026") and player.wait(1).contains("Today")
}

test "a history that's paused stays paused when the help or a question closes" {
  var player = Player.new(valley: 777)
  before = player.press_at("K9", "]\r" + each("", "pp"))
  _ = player.press(each("?", "s", "n", "q"))
  _ = player.wait(2)
  expect player.press(escape) == before and player.wait(2) == before
  expect before.contains("Winter 2021")
}

test "each survey is marked once the guess has settled it" {
  var player = Player.new()
  found = player.app.inquiry.surveys[0]
  name = found.place.name()
  age = found.age else panic("the first survey is of an old patch")
  expect tile(player.press(""), name) == "{age}?"
  expect tile(player.press_at("A12", "\r"), name) == "{age}?"

  today = player.press("t")
  expect not today.replace("? help", "").contains("?")
  for index, each_survey in player.app.inquiry.surveys {
    guessed = player.app.weed_at(calendar.today).age(each_survey.place)
    mark = if guessed == each_survey.age { "✓" } else { "✗" }
    expect tile(today, each_survey.place.name()).ends_with(mark)
    expect lines_in(today, :survey_marks)[index] == mark
  }
}

test "a survey is asked about first, and only y spends it" {
  expect screen_after("s").contains("Survey M9?")
  expect screen_after(each("sn", "s" + escape + "h", "ss\rn")).contains("3 surveys left")
  expect screen_after("sy").contains("2 surveys left") and screen_after("sy").contains("7 M9")
}

test "a survey that can't be made says why" {
  expect screen_after("sys").contains("already been surveyed")
  expect screen_after("jjs").contains("Nothing grows there")
  expect screen_after("sylsylsyls").contains("no surveys left")
}

test "Tab switches between two guesses, and each keeps its own year" {
  expect screen_after("\r\t").contains("Guess B: none yet")
  expect screen_after("\r\t]l\r").contains("Guess B: N9 in 2021")
  expect screen_after("\r\t]l\r").contains("Tab Guess A (M9 2020)")
  expect screen_after("\r\t]l\r\t[").contains("Guess A: M9 in 2019")
}

test "comparing shows both ages wherever the two guesses differ today" {
  expect screen_after("\rc").contains("Comparing takes two guesses")
  expect screen_after("\r\t\rc").contains("The two leave the same valley today.")

  compared = screen_after("\r\tl\rc")
  expect compared.contains("the age in Guess B, then in Guess A")
  expect tile(compared, "M9") == "56" and tile(compared, "N9") == "65"
  expect not screen_after("\r\tl\rc" + each("c", ",", "\r")).contains("They differ")
}

// Valley 1's weed landed at T7 in 2020, but U6 in 2020, U7 in 2019 and O13 in 2019 fit its opening
// surveys too.
test "surveying between guesses that fit leads to a win" {
  var player = Player.new()
  expect player.press_at("U6", "\rt").contains("fits 6 of 6")
  expect dialog_text(player.press("r")).contains("one of 4 histories")
  expect player.press_at("U6", "n\t").contains("Guess B: none yet")
  expect player.press_at("T7", "\rc").contains("They differ in 58 squares")
  expect player.press_at("U6", "sy").contains("Survey of U6: 4 years. That rules out 2 histories.")
  expect player.press_at("O14", "sy").contains("1 history fits · 1 survey left")
  expect dialog_text(player.press("\tr")).contains("disagrees with a survey")
  expect dialog_text(player.press("n\tr")).contains("the only history that fits")

  won = player.press("y")
  expect won.contains("You found the source") and dialog_text(won).contains("You used 2 surveys.")
  _ = player.press("\r")
  expect player.wait(30).contains("Truth: T7 in 2020") and player.app.when == calendar.today
}

test "a guess that only fits the surveys loses, and can be compared with the truth" {
  var player = Player.new()
  lost = player.press_at("U6", "\rry")
  expect lost.contains("The team digs in the wrong place")
  expect dialog_text(lost)
    .contains("ashore at T7 in 2020. Your report, U6 in 2020, gets 58 squares")
  expect player.press("\rc").contains("the age in Truth, then in Report")

  closed = player.press(each("\r", "]", "s", "r"))
  expect closed.contains("The report is in.") and closed.contains("Truth: T7 in 2020")
}

test "a different landing that reproduces the valley wins" {
  var player = Player.new(valley: 29)
  won = player.press_at("E13", "\rry")
  expect won.contains("You found the source")
  expect dialog_text(won).contains("ashore at E10 in 2020. A flood washed away the difference")
}

test "there's nothing to report without a guess" {
  expect screen_after("r").contains("no guess to report")
}

test "leaving asks first, unless the report is in" {
  (keys, has_quit) =
    each(("q", false), ("qn", false), ("qy", true), ("\rryq", true), ("\rry\rq", true))
  var player = Player.new()
  _ = player.press(keys)
  expect player.session.has_quit() == has_quit
}

test "a new valley starts from scratch" {
  expect screen_after("\rsynn").contains("2 surveys left")
  fresh = screen_after(each("\rsyny", "\rsyryn"))
  expect fresh.contains("3 surveys left") and fresh.contains("Guess A: none yet")
}

const game_keys = "hjkl\r[].,pt\tcbmdsrnq179?" + escape

fn key_for(choice: u8) -> Text { "{Char(game_keys.bytes[choice % game_keys.size])}" }

test "after any keys, a beat plays one season, unless it's paused or a box is open" (
  choices: List<u8>,
) {
  set_time_limit(120s)
  var player = Player.new()
  _ = player.press("\rp")
  for choice in choices.first_items(20) {
    _ = player.press(key_for(choice))
    is_watching = player.app.is_playing and player.app.dialog is none
    (season, was_playing) = (player.app.when.index(), player.app.is_playing)
    _ = player.wait(1)
    expect player.app.when.index() == season + if is_watching { 1 } else { 0 }
    expect player.app.is_playing == (was_playing and player.app.when != calendar.today)
  }
}

test "the screen is the same whichever fitting history is true" (choices: List<u8>) {
  set_time_limit(120s)
  var players = players_for(puzzle.deal(1), [landing("T7", 2020), landing("O13", 2019)])

  // These keys leave out y, so nothing is surveyed or reported.
  for choice in choices.first_items(60) {
    expect players[0].press(key_for(choice)) == players[1].press(key_for(choice))
  }
}

// A survey of W1 would tell valley 777's three histories apart, so any peek at it shows.
test "no map or box shows what a survey at the cursor would find" {
  set_time_limit(120s)
  dealt = puzzle.deal(777)
  sources = [landing("N8", 2021), landing("M9", 2021), landing("P12", 2020)]
  var players = players_for(dealt, sources)
  for edit player in players {
    for source in sources {
      player.app.switch_guess()
      player.guess(source)
    }

    player.jump_to(square("W1"))
  }

  (map_key, layer) =
    each(("t", app.Layer.guess), (",", :guess), ("c", :comparison), ("m", :tried), ("d", :decision))
  expect_one_screen(edit players, map_key)

  // The question about a report comes last, since it ends the map.
  for box in [["s"], ["n"], ["q"], ["b", "j"], ["?", " ", " "], ["r"]] {
    expect players[0].app.layer == layer
    for key in box { expect_one_screen(edit players, key) }
    expect players[0].app.dialog is not none
    expect_one_screen(edit players, escape)
  }

  for edit player in players { player.session.resize((79, 24)) }
  expect_one_screen(edit players, "")
}

// Between them, these valleys have landings in every year that fit.
test "new surveys give away only what they find, in words or in colors" {
  set_time_limit(120s)
  dealt = puzzle.deal(each(1, 3, 29, 115))
  sources = fitting_landings(dealt)
  var players = players_for(dealt, sources)

  outcomes = sources.map(source => spread.weed_today(dealt.valley, source))
  undisputed = grid.places.filter(place => {
    dealt.survey_at(place) is none
      and outcomes[0].age(place) is not none
      and outcomes.all(today => today.age(place) == outcomes[0].age(place))
  })

  // Each round looks at both guesses, the notebook, its maps, the dialogs and the refusals, and
  // then surveys. The last survey is refused.
  for place in undisputed[..4] {
    for guess in [sources[0], sources[sources.size - 1]] {
      for edit player in players { player.guess(guess) }
      for keys in ["r", "n\t"] { expect_one_screen(edit players, keys) }
    }

    for keys in ["c", "m", "d", "b", "j\r", "1", "s"] { expect_one_screen(edit players, keys) }
    for edit player in players {
      player.jump_to(grid.Place { column: 0, row: dealt.valley.land.river[0] })
    }

    for keys in ["\r", "s"] { expect_one_screen(edit players, keys) }
    for edit player in players { player.jump_to(place) }
    for keys in ["s", "y"] { expect_one_screen(edit players, keys) }
  }

  expect players.size >= 3 and players.all(player => player.app.inquiry.surveys.size == 9)
}

test "no run of keys breaks the game or overflows a line" (steps: List<(u8, Bool)>) {
  set_time_limit(120s)
  var player = Player.new()
  for (choice, agrees) in steps.first_items(60) {
    _ = player.press(key_for(choice) + if agrees { "y" } else { "" })
    expect not player.wait(1).contains("…")
  }
}

// Survey 2 is of Q8, which took root in 2023. That autumn's wind blew 4 southwest.
test "a digit goes to a survey's square and year, and the map shows where its seed could be from" {
  spring = screen_after("2")
  expect spring.contains("Q8 meadow · survey: 3 years") and spring.contains("Spring 2023")
  expect spring.contains("No seed can take root here this spring.")

  autumn = screen_after("2..")
  expect autumn.contains("Seed can come here from U4.") and tile(autumn, "U4") == " *"
  expect screen_after("5").contains("I5 meadow · survey: bare")
  expect screen_after("9") == screen_after("")
}

test "the help shows every line of each page, and then returns to the game" {
  var player = Player.new()
  var screen = player.press("?")
  for page in help.Page.all {
    for line in help.text(page).lines() { expect screen.contains(line) }
    screen = player.press(" ")
  }

  expect screen == screen_after("") and screen_after("?" + escape) == screen
  expect screen_after("? " + left) == screen_after("?")
}

test "a large terminal has the game in its middle" {
  var player = Player.new((100, 30))
  expect player.press("").lines()[3].starts_with(" ".repeat(10) + "Where the Weed")
}

test "surveys that aren't due yet don't count against a guess" {
  var player = Player.new()
  expect player.press_at("T7", "\r").contains("1 patch, 0✓ 0✗ so far")
  expect player.press("t,").contains("4✓ 0✗ so far")
  expect player.press(".").contains("fits 6 of 6")
}

// A valley's number can be passed to a friend, so it has to give the same puzzle in every build.
test "valley 777 looks as it does in README.md" {
  var player = Player.new(valley: 777)
  shown = player.press_at("K9", "]\rt").lines().map(line => "{line.trim_end()}").join("\n")
  expect shown == """
    Where the Weed Came Ashore · valley 777         3 histories fit · 3 surveys left
       A B C D E F G H I J K L M N O P Q R S T U V W X  Year age flood  mower   wind
     1   ^^^^      ^^  ^^0     0 1 0     ^^^^^^^^^^     2019  7  high 3 B5→U10  S  3
     2 ^^^^^^    ^^^^^^0 1 0 0 1 2 1 2✗  0 1 ^^0 .      2020  6  -      W4→C10  E  5
     3 ^^          -✗^^^^1 1 1 2 3 2 1 0 1 2 1 1 0 .    2021@ 5  -      B6→X11  NW 3
     4           0 1 0 1 1 2 1 2 2 1 0 1 1 1 1 2 1 0 .  2022  4  low  5 C14→X3  N  3
     5         0 1 1 1 1 2 3 2 2 3 2 1 2 2 1 2 ~~~~0 0  2023  3  low  5 D7→V13  NE 3
     6       0 1 1 1 1 2 3 4 3 3 3✓3 2 2 1 1 ~~~~~~~~1  2024  2  high 5 B13→W3  SE 3
     7 . .     0 1 1 1✓1 2 3 2 2 3 2 2 2 ~~~~~~2 1 ~~~~ 2025  1  low  4 A7→X11  W  4
     8 . . 0 0 1 1 1 1 2 3 4 3 2 2 2 2 ~~~~~~2 1 0 0 ~~ 2026  0  low  3 W3→D14  SW 4
     9 : 0 0 0 0 1 1 1 1 2 5@4 3 2 2 ~~~~2 1 1 0 . 0 1  b notebook  m map  d decide
    10 ~~~~0 0 0 0 1 ~~~~~~2 2 2 2 ~~~~2 2 1 0 0 0 . 0  Survey  found    your guess
    11 ~~~~~~~~~~~~~~~~~~~~~~~~~~~~~~2 2 1 0 0 1 1✓0 .  1 N6    3 years  ✓ agrees
    12 -✗0 ~~~~~~~~~~0 0 0 ~~~~~~~~2 2 2 1 0   0 0      2 P2    2 years  ✗ too young
    13 . 0 0 0 0 0 0 0 0 1 1 1 1 2 2 2 1 0 ^^0          3 H7    1 year   ✓ agrees
    14 . . 0 . . . 0 0 0 0 0 0 0 1 1 1 0 ^^^^           4 V11   1 year   ✓ agrees
    15   ^^. . . . .       . 0 0 0 0 0 0 0   ^^^^^^     5 G3    bare     ✗ extra
    16     ^^              0 0 0 0             ^^       6 A12   bare     ✗ extra
    K9 meadow · guess: 5 years                          · not used yet
    Seed can come here from K8, J9, L9, K10.            · not used yet
    Guess A: K9 in 2021, 212 patches, fits 3 of 6       · not used yet
    Today, the last day of 2026.
    arrows move  Enter land  [ ] year  , . season  p play  t today  1-9 to a survey
    Tab Guess B  c compare  s survey  r report  n new  ? help  q quit
    """
}

test "whatever was on the screen, a small terminal only asks to grow, and the game waits for it" {
  var player = Player.new()
  before = player.press(each("", "?", "s", "sy", "\rp", "\rr", "\rry", "n", "q"))
  player.session.resize(each((79, 24), (80, 23), (20, 6)))
  shown = player.press("")
  expect shown.words().list().join(" ")
    == "Make the terminal at least 80 by 24 to see the valley. Ctrl-C quits."
  expect player.press("ysy" + game_keys) == shown and player.wait(2) == shown

  player.session.resize((80, 24))
  expect player.press("") == before and not player.session.has_quit()
}

test "each arrow and letter moves the cursor its own way, and the map shows where it is" {
  moves = [("h", left, "L9"), ("j", down, "M10"), ("k", up, "M8"), ("l", right, "N9")]
  var player = Player.new()
  for (letter, arrow, name) in moves {
    for key in [letter, arrow] {
      player.jump_to(square("M9"))
      row = player.frame_after(key).runs()[Area.squares.top + square(name).row]

      // The row's number is lit too, and comes first.
      lit = row.find_last_where(run => run.style.reverse and run.text.size == 2)
        else panic("the cursor isn't on this row")
      expect row[..lit].sum(run => run.text.char_count())
        == Area.squares.left + 2 * square(name).column
    }
  }
}

test "the digits reach the player's own surveys, and she can still guess and win after the last" {
  var player = Player.new()
  _ = player.press("sylsylsy")
  for (digit, name) in [("7", "M9"), ("8", "N9"), ("9", "O9")] {
    expect player.press(digit).contains("{name} meadow · survey:")
  }

  expect player.press_at("T7", "\rry").contains("You found the source")
}

test "after the report, the records mark the year of the landing that's on the map" {
  expect screen_after("]\rry\r").contains("2020@") and screen_after("]\rry\r\t").contains("2021@")
}

test "new valleys aren't all the same one" {
  var player = Player.new()
  titles = List.filled_by(4, _ => "{player.press("ny").lines()[0]}")
  expect Set.of(titles).size > 1
}
