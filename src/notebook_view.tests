// These read the notebook off the screen, as the player does.
import ./calendar
import ./deduction
import ./fixtures { landing, square }
import ./keyboard { down, escape, left, page_down, page_up, printable_except, right, up }
import ./notebook { Notebook }
import ./player { Player, player_with_three_rows }
import ./puzzle
import ./reading { Area, lines_in, tile }
import ./spread

fn rows_on(screen: Str) -> List<Text> {
  lines_in(screen, :notebook).filter(line => line.contains("("))
}

test "the notebook gives today's verdicts, best first, in any season" {
  var player = player_with_three_rows()
  screen = player.press(each("", ",,,", "t") + "b")
  expect lines_in(screen, :notebook)[..5] == [
    "Found 1 of 3 that fit · 3 landings tried",
    "  Survey    123456",
    "> N8 2021   ✓✓✓✓✓✓ (6)",
    "  K9 2021   ✓✗✓✓✗✗ (3)",
    "  K9 2020   ✓✗✗✓✗✗ (2)",
  ]

  expect rows_on(screen).size == 3
}

test "an empty notebook says how to add to it" {
  var player = Player.new(valley: 777)
  empty = player.press("b")
  expect lines_in(empty, :notebook)[0] == "Found 0 of 3 that fit · 0 landings tried"
  expect empty.contains("Land a guess on the map with Enter")
  expect player.press("\rjk" + down + page_down) == empty
  expect player.press("b\rb").contains("· 1 landing tried")
}

test "a row names the other landings that leave its valley" {
  var player = Player.new(valley: 29)
  _ = player.press_at("E13", "\r")
  screen = player.press_at("E10", "\rb")
  expect screen.contains("Found 1 of 3 that fit · 2 landings tried")
  expect rows_on(screen) == ["> E13 2020  ✓✓✓✓✓✓ (6)  also E10 2020"]

  _ = player.press("b")
  expect rows_on(player.press_at("J12", "\t]\rb"))[1..] == ["  J12 2021  ✓✓✓✓✓✓ (6)"]
}

test "a row names others while there's room, and counts the rest" {
  dealt = puzzle.deal(29)
  dying = deduction.all_landings(dealt.valley)
    .filter(tried => { spread.weed_today(dealt.valley, tried) == spread.no_weed })

  expect dying.size == 20
  var book = Notebook.new(dealt.valley)
  for at, tried in dying {
    book.note(tried)
    [row] = book.ranked(dealt.surveys) else panic("they all leave the same valley")
    line = row_line(row, dealt.surveys, true)
    named = dying.filter(one => line.contains(" {one.short_name()}"))
    expect named == dying[..named.size] and line.char_count() <= Area.notebook.width
    expect line.contains("more") == (named.size <= at)
    if named.size <= at {
      expect line.ends_with(" and {at + 1 - named.size} more")
      expect "{line}, {dying[named.size].short_name()}".char_count() > Area.notebook.width
    }
  }
}

test "the keys move a row or a screenful, keep the selection in view, and stop at the ends" {
  var player = Player.new(valley: 777)
  in_2020 = deduction.all_landings(player.app.inquiry.valley).filter(tried => tried.year == 2020)
  for tried in in_2020[..50] { player.guess(tried) }

  names =
    player.app.notebook.ranked(player.app.inquiry.surveys).map(row => row.first().short_name())
  expect names.size == 50

  // After these keys, this row is selected, and that one is at the top.
  moves: List<(Text, Size, Size)> = [
    ("b", 0, 0),
    (up + "k" + page_up, 0, 0),
    (down, 1, 0),
    ("j", 2, 0),
    (page_down, 21, 19),
    (page_down, 40, 31),
    (page_down, 49, 31),
    (down + "j" + page_down, 49, 31),
    ("k", 48, 31),
    (up, 47, 31),
    (page_up, 28, 12),
    ("k".repeat(20), 8, 8),
    ("j".repeat(20), 28, 10),
    ("bb", 0, 0),
  ]

  for (keys, selected, top) in moves {
    screen = player.press(keys)
    expect rows_on(screen).size == 19 and screen.contains("row {selected + 1} of 50")
    for at, line in rows_on(screen) {
      expect line.starts_with("{if top + at == selected { ">" } else { " " }} {names[top + at]} ")
    }
  }
}

test "no other game key acts in the notebook, and closing it changes nothing" {
  set_time_limit(120s)
  var player = player_with_three_rows()
  before = player.press(each(".", "c"))
  opened = player.press("b")
  expect player.press(printable_except("bjk") + "\t" + right + left) == opened
  expect player.press("j" + each("b", escape)) == before and not player.session.has_quit()
}

test "Enter makes the selected row the guess, today, and leaves the other guess" {
  var player = player_with_three_rows()
  screen = player.press(each("", "c", "p") + "b" + down.repeat(3) + "\r")
  expect screen.contains("Guess B: K9 in 2020") and screen.contains("Tab Guess A (K9 2021)")
  expect player.app.cursor == square("K9") and screen.contains("2020@")
  expect screen.contains("Today") and screen.contains("fits 2 of 6") and tile(screen, "K9") == "6@"
  expect player.app.when == calendar.today and not player.app.is_playing
  expect player.press("b").contains("3 landings tried")
}

test "Enter takes the landing that the row is named for, even into an empty guess" {
  var player = Player.new(valley: 29)
  for name in ["E13", "E10"] { player.guess(landing(name, 2020)) }
  screen = player.press("\t[b\r")
  expect screen.contains("Guess B: E13 in 2020") and screen.contains("Tab Guess A (E10 2020)")
}

test "after the report the notebook can be read, but Enter is refused as a landing is" {
  var player = player_with_three_rows()
  before = player.press("b")
  _ = player.press("b\try\rt")
  refused = player.press("\r")
  expect refused.contains("The report is in.") and refused.contains("Truth: N8 in 2021")
  expect player.press("b") == before and player.press("jj\r") == refused
}
