// These read the tables off the screen, as the player does.
import ./playing { Player }

// The words beside the map, on one line of the screen.
fn panel_words(screen: Str, line: Size) -> Text {
  cells = screen.lines()[line].pad_end(80).char_list()
  cells[52..].map(cell => "{cell}").join("").words().list().join(" ")
}

test "each row of the records gives that year's flood, mowing and wind" {
  var player = Player.new(valley: each(1, 2, 3, 4_294_967_295))
  screen = player.press("]")
  expect panel_words(screen, 1) == "Year age flood mower wind"
  for index, record in player.app.inquiry.valley.records {
    year = if index == 2 { "2021@" } else { "{2019 + index}" }
    flood = match record.flood.level {
      :dry => "-"
      :low => "low {record.flood.carry}"
      :high => "high {record.flood.carry}"
    }

    stops = record.route.map(place => place.name())
    compass = record.wind.toward.name
      .replace("north", "N")
      .replace("south", "S")
      .replace("east", "E")
      .replace("west", "W")
    expect panel_words(screen, 2 + index)
      == "{year} {7 - index} {flood} {stops[0]}→{stops[stops.size - 1]} {compass} {record.wind.carry}"
  }
}

// These are the records of 2026 in README.md's valley.
test "the record of the season on the map is highlighted" {
  var player = Player.new(valley: 777)
  for expected in ["2026  0", "SW 4", "W3→D14", "low  3"] {
    lit = player.frame_after("")
      .runs()[2..10]
      .flat_map(row => { row.filter(run => run.style == Style { reverse: true }) })

    expect lit.size == 1 and lit[0].text.trim() == expected
    _ = player.press(",")
  }
}
