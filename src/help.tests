import extra/tui
import ./calendar { Season, When, Year }
import ./fixtures { landing, patches, square, straight_valley }
import ./keyboard { arrows, escape, left }
import ./player { Player, screen_after }
import ./valley { FloodLevel }

// The page as one line.
fn prose(page: Page) -> Text { text(page).words().list().join(" ") }

test "the help says that a patch that's torn out still spreads its seed" {
  spring = When { year: 2022, season: :spring }
  weed = spread.weed_at(straight_valley(:high), landing("C7", 2021), spring)
  expect weed.at(square("C7")) is none and weed.at(square("G7")) == 2022
  expect prose(:rules).contains("tears out every patch on a bank, but still carries its seed")
}

// What a landing in 2021 has grown into by the end of this season.
fn grown(from: Str, level: FloodLevel, year: Year, season: Season) -> Text {
  patches(straight_valley(level), landing(from, 2021), year, season)
}

// Takes these words off the front of the page.
fn read_on(edit page: Text, words: Str) {
  expect page.starts_with(words)
  page = page.trim_prefix(words).trim()
}

// To reword a rule, reword it here too, and see that the examples below it still follow from it.
test "the game does what each sentence of the rules says" {
  var page = prose(:rules)
  read_on(edit page, "The truth and your guesses follow the same rules, with no chance in them.")

  read_on(edit page, "A patch sets seed from the year after it takes root. Then:")
  expect grown("C7", :low, 2022, :autumn) == "C4:2 C7:1 G7:2 G10:2"

  read_on(edit page, "Spring A low flood covers the banks, and a high one the meadows too.")
  read_on(edit page, "It carries seed east by the number in the records, and leaves it")
  read_on(edit page, "on both sides of the river, as many rows from the water as it began.")
  expect grown("C7", :low, 2022, :spring) == "C7:1 G7:2 G10:2"
  expect grown("C6", :low, 2022, :spring) == "C6:1"
  expect grown("C6", :high, 2022, :spring) == "C6:1 G6:2 G11:2"

  read_on(edit page, "A high flood tears out every patch on a bank, but still carries its seed.")
  expect grown("C7", :high, 2022, :spring) == "G7:2 G10:2"

  read_on(edit page, "Summer The mower picks up seed from each patch on its route,")
  read_on(edit page, "and drops it 5 squares further along.")
  expect grown("C5", :dry, 2022, :summer) == "C5:1 H5:2"
  expect grown("C6", :dry, 2022, :summer) == "C6:1"

  read_on(edit page, "Autumn The wind blows seed from every patch,")
  read_on(edit page, "by the direction and the number in the records.")
  expect grown("C6", :dry, 2022, :autumn) == "C3:2 C6:1"

  read_on(edit page, "Winter Roots creep one square north, south, east and west.")
  expect grown("C6", :dry, 2022, :winter) == "C3:2 C5:2 B6:2 C6:1 D6:2 C7:2"

  read_on(edit page, "Seed takes root on any bare square but the river or a wood.")
  expect grown("C11", :dry, 2022, :autumn) == "C11:1"
  expect grown("H5", :dry, 2022, :autumn) == "H5:1 M5:2"

  read_on(edit page, "A patch that's already there keeps its age.")
  expect grown("C5", :dry, 2023, :summer).contains("G5:3 H5:2 I5:3")
  expect page == ""
}

table keys_named(word: Str) -> Str {
  "arrows,"     => arrows
  "Enter"       => "\r"
  "Tab"         => "\t"
  "Space"       => " "
  "to"          => "2345678"
  "and" or "or" => ""
  else          => word
}

test "the help lists just the keys that the game takes" {
  var typed = tui.InputParser.new(100)
  for line in text(:map_and_keys).lines()[9..] {
    padded = line.pad_end(47)
    for column in [padded[..14], padded[33..47]] {
      for word in column.words() { typed.push(keys_named(word)) }
    }
  }

  var listed = List<tui.Event>()
  while typed.next() is some(event) { listed.push(event) }

  var player = Player.new()
  _ = player.press("")
  taken = player.session.active_events()
  expect listed.filter(key => not taken.has(key)) == []
  expect taken.filter(key => not listed.has(key)) == []
}

// Valley 1's weed landed at T7 in 2020, so U7 is older than any of its opening surveys.
test "1 goes to the first survey, as the help says, even once there's an older one" {
  expect prose(:briefing).contains("Press 1 to go to the first survey")
  var player = Player.new()
  expect player.press_at("U7", "sy").contains("Survey of U7: 5 years.")
  expect player.press("1").contains("S6 meadow · survey: 4 years")
}

test "the notebook's keys are in the briefing, and on the main screen" {
  for words in ["The notebook, at b,", "Press m to map", "d maps where"] {
    expect prose(:briefing).contains(words)
  }

  var player = Player.new()
  expect player.press(each("", "\r\t")).contains("b notebook  m map  d decide")
}

test "the briefing mentions the advice before a survey" {
  expect prose(:briefing).contains("s first says how many histories it will rule out")
}

test "the help shows every line of each page, and then returns to the game" {
  var player = Player.new()
  var screen = player.press("?")
  for page in Page.all {
    for line in text(page).lines() { expect screen.contains(line) }
    screen = player.press(" ")
  }

  expect screen == screen_after("") and screen_after("?" + escape) == screen
  expect screen_after("? " + left) == screen_after("?")
}
