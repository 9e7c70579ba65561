// The size of the terminal, and getting about the map.
import ./fixtures { square }
import ./keyboard { down, game_keys, key_for, left, right, up }
import ./player { Player, screen_after }
import ./reading { Area, tile }

test "a small terminal is asked to grow" {
  var player = Player.new(each((79, 24), (80, 23)))
  expect player.press("").contains("at least 80 by 24")
}

test "whatever was on the screen, a small terminal only asks to grow, and the game waits for it" {
  var player = Player.new()
  before = player.press(each("", "?", "s", "sy", "\rp", "\rr", "\rry", "n", "q"))
  player.session.resize(each((79, 24), (80, 23), (20, 6)))
  shown = player.press("")
  expect shown.words().list().join(" ")
    == "Make the terminal at least 80 by 24 to see the valley. Ctrl-C quits."
  expect player.press("ysy" + game_keys) == shown and player.wait(2) == shown

  player.session.resize((80, 24))
  expect player.press("") == before and not player.session.has_quit()
}

test "a large terminal has the game in its middle" {
  var player = Player.new((100, 30))
  expect player.press("").lines()[3].starts_with(" ".repeat(10) + "Where the Weed")
}

test "no run of keys breaks the game or overflows a line" (steps: List<(u8, Bool)>) {
  set_time_limit(120s)
  var player = Player.new()
  for (choice, agrees) in steps.first_items(60) {
    _ = player.press(key_for(choice) + if agrees { "y" } else { "" })
    expect not player.wait(1).contains("…")
  }
}

test "arrows and hjkl move the cursor, which stops at the edge" {
  expect screen_after("").contains("M9 ")
  expect screen_after(up + right).contains("N8 ")
  expect screen_after("hjj").contains("L11 ")
  expect screen_after("h".repeat(30) + "k".repeat(30)).contains("A1 ")
}

test "each arrow and letter moves the cursor its own way, and the map shows where it is" {
  moves = [("h", left, "L9"), ("j", down, "M10"), ("k", up, "M8"), ("l", right, "N9")]
  var player = Player.new()
  for (letter, arrow, name) in moves {
    for key in [letter, arrow] {
      player.jump_to(square("M9"))
      row = player.frame_after(key).runs()[Area.squares.top + square(name).row]

      // The row's number is lit too, and comes first.
      lit = row.find_last_where(run => run.style.reverse and run.text.size == 2)
        else panic("the cursor isn't on this row")
      expect row[..lit].sum(run => run.text.char_count())
        == Area.squares.left + 2 * square(name).column
    }
  }
}

// Survey 2 is of Q8, which took root in 2023. That autumn's wind blew 4 southwest.
test "a digit goes to a survey's square and year, and the map shows where its seed could be from" {
  spring = screen_after("2")
  expect spring.contains("Q8 meadow · survey: 3 years") and spring.contains("Spring 2023")
  expect spring.contains("No seed can take root here this spring.")

  autumn = screen_after("2..")
  expect autumn.contains("Seed can come here from U4.") and tile(autumn, "U4") == " *"
  expect screen_after("5").contains("I5 meadow · survey: bare")
  expect screen_after("9") == screen_after("")
}

test "the digits reach the player's own surveys, and she can still guess and win after the last" {
  var player = Player.new()
  _ = player.press("sylsylsy")
  for (digit, name) in [("7", "M9"), ("8", "N9"), ("9", "O9")] {
    expect player.press(digit).contains("{name} meadow · survey:")
  }

  expect player.press_at("T7", "\rry").contains("You found the source")
}
