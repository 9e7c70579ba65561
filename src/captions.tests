import ./calendar { When }
import ./fixtures { landing, square, straight_valley }
import ./grid { Place }
import ./inquiry { Inquiry }
import ./player { Player }
import ./reading { tile, tiles }
import ./spread { Landing }

// README.md shows this valley's records.
test "the line below the map tells each season's record" {
  var game = App.new(777)
  stories: List<(calendar.Year, calendar.Season, Text)> = [
    (2019, :spring, "Spring 2019: a high flood carries seed 3 east and strips the banks."),
    (2020, :spring, "Spring 2020: there's no flood."),
    (2020, :autumn, "Autumn 2020: the wind blows seed 5 east."),
    (2023, :spring, "Spring 2023: a low flood carries seed 5 east along the banks."),
    (2023, :summer, "Summer 2023: the mower drops seed 5 further along its route."),
    (2023, :autumn, "Autumn 2023: the wind blows seed 3 northeast."),
    (2023, :winter, "Winter 2023: roots creep one square north, south, east and west."),
    (2024, :spring, "Spring 2024: a high flood carries seed 5 east and strips the banks."),
  ]

  for (year, season, story) in stories {
    game.go_to(When { year, season })
    expect season_line(game) == story
  }
}

// In 2022, valley 777's wind blew 3 north.
test "the landing's @ covers a *, and the line below the map still names its square" {
  var player = Player.new(valley: 777)
  _ = player.press_at("K9", "]\r...")
  screen = player.press_at("K6", "")
  expect screen.contains("Seed can come here from K9.") and tile(screen, "K9") == "5@"
}

test "the player is shown every square that seed could come from, and no other" {
  var player = Player.with_inquiry(Inquiry.new(straight_valley(:high), landing("C5", 2022), []))
  cases: List<(calendar.Season, Text, Text)> = [
    (:spring, "G7", "C7, C10"),  // from both banks
    (:spring, "G12", "C5, C12"),
    (:spring, "G4", ""),  // above the flood
    (:spring, "D7", ""),  // from off the map
    (:summer, "H5", "C5"),
    (:summer, "E5", ""),  // too near the start of the route
    (:autumn, "C4", "C7"),
    (:autumn, "C5", ""),  // from the river
    (:autumn, "H2", ""),  // into a wood
    (:winter, "C7", "C6, B7, D7"),
    (:winter, "H3", "G3, I3, H4"),
  ]

  for (season, name, origins) in cases {
    player.jump_to(square(name))
    player.app.go_to(When { year: 2023, season })
    screen = player.press("")
    expect screen.contains(
      if origins.is_empty() {
        "No seed can take root here this {season.name}."
      } else {
        "Seed can come here from {origins}."
      }
    )

    shown = tiles(screen)
    starred = grid.places.filter(place => shown[place.index()].ends_with("*"))
    expect starred.map(place => place.name()).join(", ")
      == if season == :winter { "" } else { origins }
  }
}

test "the captions follow the guess as far as it has been run" {
  var player =
    Player.with_inquiry(Inquiry.new(straight_valley(:dry), landing("C5", 2022), [square("H5")]))
  player.guess(landing("C5", 2021))
  player.jump_to(square("H5"))
  expect player.press(".").contains("H5 meadow · survey: 3 years · guess: bare")

  mown = player.press(".")
  expect mown.contains("H5 meadow · survey: 3 years · guess: 4 years")
  expect mown.contains("Guess A: C5 in 2021, 2 patches, 0✓ 1✗ so far")
}

test "the title bar says whether the report won" {
  (name, ending) = each(("C5", "source found"), ("D5", "source missed"))
  var player = Player.with_inquiry(Inquiry.new(straight_valley(:dry), landing("C5", 2022), []))
  player.guess(landing(name, 2022))
  expect player.press("ry").lines()[0].ends_with(ending)
}

// Valley 1's weed landed on the bank at T7 in 2020. This spring's flood tore it out, and it grew
// back.
test "the true source isn't said to have another age than its survey found" {
  var player = Player.new()
  landed = player.press_at("T7", "sy\r")
  expect landed.contains("T7 bank · survey: 0 years · guess: won't last")
  expect player.press("t").contains("T7 bank · survey: 0 years · guess: 0 years")
}

test "in any season, an age below the map is the one that the guess has there today" {
  var player = Player.new(valley: each(1, 777))
  drawn = player.app.inquiry.valley
  guess = Landing { place: Place { column: 5, row: drawn.land.river[5] - 1 }, year: 2019 }
  player.guess(guess)

  today = spread.weed_today(drawn, guess)
  for when in calendar.seasons {
    player.app.go_to(when)
    then = spread.weed_at(drawn, guess, when)
    for place in grid.places.filter(at => at.column % 5 == 0) {
      player.jump_to(place)
      (_, some(words)) = cursor_line(player.app).cut_text("guess: ") else panic("there's a guess")
      match words {
        "bare" => expect then.at(place) is none
        "won't last" => expect then.at(place) is not none and then.at(place) != today.at(place)
        else =>
          expect then.at(place) == today.at(place) and words == survey.age_words(today.age(place))
      }
    }
  }
}
