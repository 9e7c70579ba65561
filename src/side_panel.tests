// These read the tables off the screen, as the player does.
import ./fixtures { landing, square, straight_valley }
import ./inquiry { Inquiry }
import ./player { Player }
import ./reading { Area, tile, words_in }

test "each row of the records gives that year's flood, mowing and wind" {
  var player = Player.new(valley: each(1, 2, 3, 4_294_967_295))
  records = words_in(player.press("]"), :records)
  expect records[0] == "Year age flood mower wind"
  for index, record in player.app.inquiry.valley.records {
    year = if index == 2 { "2021@" } else { "{2019 + index}" }
    flood = match record.flood.level {
      :dry => "-"
      :low => "low {record.flood.carry}"
      :high => "high {record.flood.carry}"
    }

    stops = record.route.map(place => place.name())
    compass = record.wind.toward.name
      .replace("north", "N")
      .replace("south", "S")
      .replace("east", "E")
      .replace("west", "W")
    expect records[1 + index]
      == "{year} {7 - index} {flood} {stops[0]}→{stops[stops.size - 1]} {compass} {record.wind.carry}"
  }
}

// These are the records of 2026 in README.md's valley.
test "the record of the season on the map is highlighted" {
  var player = Player.new(valley: 777)
  for expected in ["2026  0", "SW 4", "W3→D14", "low  3"] {
    lit = player.frame_after("")
      .runs()[Area.records.top..][1..Area.records.height]
      .flat_map(row => { row.filter(run => run.style == Style { reverse: true }) })

    expect lit.size == 1 and lit[0].text.trim() == expected
    _ = player.press(",")
  }
}

// The mower takes the weed five squares east along row 5 each year, and nothing is quicker. From C5
// in 2022, it reaches H5 in 2023 and W5 this year, but never X5.
test "each survey says what was found, and which way the guess is wrong" {
  names = ["H5", "W5", "X5"]
  var player = Player.with_inquiry(
    Inquiry.new(straight_valley(:dry), landing("C5", 2022), names.map(name => square(name)))
  )
  (guess, verdicts, marks) = each(
    (landing("C5", 2022), ["✓ agrees", "✓ agrees", "✓ agrees"], "3✓ 0✓ -✓"),
    (landing("C5", 2021), ["✗ too old", "✗ too old", "✗ extra"], "3✗ 0✗ -✗"),
    (landing("B5", 2022), ["✗ too young", "✗ missing", "✓ agrees"], "3✗ 0✗ -✓"),
  )

  player.guess(guess)
  screen = player.press("t")
  expect words_in(screen, :surveys)[..4] == [
    "Survey found your guess",
    "1 H5 3 years {verdicts[0]}",
    "2 W5 0 years {verdicts[1]}",
    "3 X5 bare {verdicts[2]}",
  ]

  expect names.map(name => tile(screen, name)).join(" ") == marks
  expect screen.contains("fits {marks.count("✓")} of 3")
}

test "there's a spare row for each survey that's left" {
  var player = Player.new()
  expect player.press("").count("not used yet") == 3
  for left in [2, 1, 0] { expect player.press("syl").count("not used yet") == left }
}
