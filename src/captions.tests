import ./calendar { When }

// README.md shows this valley's records.
test "the line below the map tells each season's record" {
  var game = App.new(777)
  stories: List<(calendar.Year, calendar.Season, Text)> = [
    (2019, :spring, "Spring 2019: a high flood carries seed 3 east and strips the banks."),
    (2020, :spring, "Spring 2020: there's no flood."),
    (2020, :autumn, "Autumn 2020: the wind blows seed 5 east."),
    (2023, :spring, "Spring 2023: a low flood carries seed 5 east along the banks."),
    (2023, :summer, "Summer 2023: the mower drops seed 5 further along its route."),
    (2023, :autumn, "Autumn 2023: the wind blows seed 3 northeast."),
    (2023, :winter, "Winter 2023: roots creep one square north, south, east and west."),
    (2024, :spring, "Spring 2024: a high flood carries seed 5 east and strips the banks."),
  ]

  for (year, season, story) in stories {
    game.go_to(When { year, season })
    expect season_line(game) == story
  }
}
