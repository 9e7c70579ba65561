// These read the map off the screen, as the player does.
import colors { ColorSupport }
import random
import ./fixtures { landing }
import ./inquiry { Inquiry }
import ./player { Player }
import ./reading { tiles }
import ./spread { Landing }

// Nothing covers this player's map: she has no surveys, and no seed can reach her cursor.
fn player_with_clear_map(seed: u32) -> Player {
  var rng = random.new(seed)
  drawn = valley.generate(edit rng)
  source = Landing { place: Place { column: 0, row: drawn.land.river[0] - 1 }, year: 2020 }
  var player = Player.with_inquiry(Inquiry.new(drawn, source, []))
  player.jump_to(Place { column: 0, row: drawn.land.river[0] })
  player
}

fn Player.tiles_in(edit self, when: When) -> List<Text> {
  @app.go_to(when)
  tiles(@press(""))
}

// The legend in the help.
table legend(terrain: Terrain) -> Str {
  :river  => "~~"
  :bank   => ": "
  :meadow => ". "
  :field  => "  "
  :wood   => "^^"
}

// Returns none if the tile has no arrow.
fn pointing(shown: Str) -> Direction? {
  match shown.char_list()[1] {
    '↑' => :north
    '↗' => :northeast
    '→' => :east
    '↘' => :southeast
    '↓' => :south
    '↙' => :southwest
    '←' => :west
    '↖' => :northwest
    else => none
  }
}

test "the map shows the ground, and each spring's flood over it" {
  var player = player_with_clear_map(each(1, 2, 3))
  drawn = player.app.inquiry.valley
  terrains = grid.places.map(place => drawn.land.terrain(place))
  expect player.tiles_in(calendar.today) == terrains.map(terrain => "{legend(terrain)}")
  for index, record in drawn.records {
    for at, shown in player.tiles_in(When { year: 2019 + index, season: :spring }) {
      expect shown == match (terrains[at], record.flood.level) {
        (:bank, :low | :high) => ":~"
        (:meadow, :high) => ".~"
        (terrain, _) => legend(terrain)
      }
    }
  }
}

test "following each summer's arrows retraces the mower's route" {
  var player = player_with_clear_map(each(1, 2, 3))
  for index, record in copy player.app.inquiry.valley.records {
    shown = player.tiles_in(When { year: 2019 + index, season: :summer })
    expect shown.count(square => pointing(square) is not none) == record.route.size - 1

    var place = record.route[0]
    for next in record.route[1..] {
      expect pointing(shown[place.index()]) is some(direction) and place.moved(direction, 1) == next
      place = next
    }

    expect shown[place.index()].ends_with("•")
  }
}

// A valley has one wind from each direction.
test "each autumn's arrows point the way that the wind blew" {
  var player = player_with_clear_map(1)
  for index, record in copy player.app.inquiry.valley.records {
    arrows = player.tiles_in(When { year: 2019 + index, season: :autumn })
      .filter_map(shown => pointing(shown))
    expect Set.of(arrows) == Set.of([record.wind.toward])
  }
}

// Returns none if there's no digit on that side of the tile.
fn digit(shown: Str, side: Size) -> Int? { "{shown.char_list()[side]}".to_int() }

test "in every season, the digits are the guess's patches, and the new ones are marked" {
  var player = player_with_clear_map(each(1, 2))
  drawn = player.app.inquiry.valley
  guess = Landing { place: Place { column: 5, row: drawn.land.river[5] - 2 }, year: 2019 }
  player.guess(guess)

  var before = spread.no_weed
  for when in calendar.seasons {
    weed = spread.weed_at(drawn, guess, when)
    for at, shown in player.tiles_in(when) {
      expect digit(shown, 0) == weed.rooted[at].map(year => 2026 - year)
      expect shown.ends_with("@") == (at == guess.place.index())

      is_new = weed.rooted[at] is not none and weed.rooted[at] != before.rooted[at]
      expect shown.ends_with("+")
        == (is_new and when != calendar.today and at != guess.place.index())
    }

    before = weed
  }
}

test "a comparison gives both ages on just the squares where the guesses differ" {
  var player = player_with_clear_map(1)
  drawn = player.app.inquiry.valley
  older = Landing { place: Place { column: 5, row: drawn.land.river[5] - 2 }, year: 2020 }
  newer = Landing { place: Place { column: 20, row: drawn.land.river[20] + 3 }, year: 2021 }
  player.guess(older)
  _ = player.press("\t")
  player.guess(newer)

  (left, right) = (spread.weed_today(drawn, newer), spread.weed_today(drawn, older))
  for at, shown in tiles(player.press("c")) {
    (age, other_age) = (left.age(grid.places[at]), right.age(grid.places[at]))
    expect digit(shown, 0) == age
    expect digit(shown, 1) == if age == other_age { none } else { other_age }
    expect shown.contains("-") == ((age is none) != (other_age is none))
  }
}

// The text that a terminal with these colors would draw in the color of its own background.
fn invisible_text(frame: Frame, palette: ColorSupport) -> Set<Text> {
  var terminal = tui.Pane.new(80, 24, 0)
  _ = terminal.push(frame.runs().map(row => tui.format_runs(row, palette)).join("\r\n"))

  var invisible = Set<Text>()
  for row in terminal.frame(0).runs() {
    for run in row {
      blends_in = run.style.color != :usual and run.style.color == run.style.background
      if blends_in and not run.text.is_blank() { invisible.add(run.text.trim()) }
    }
  }

  invisible
}

test "the marks of banks and meadows can be seen in 16 colors" {
  var player = Player.new()
  expect invisible_text(player.frame_after(""), :ansi16).keys() == []
}

// Between them, the seasons have every kind of ground, flood and patch, and every verdict.
test "all that's drawn can be seen, however many colors the terminal has" {
  var player = Player.new()
  player.guess(landing("M9", 2019))

  var frames = List<Frame>()
  for when in calendar.seasons {
    player.app.go_to(when)
    frames.push(player.frame_after(""))
  }

  frames.push(player.frame_after("\tl\rc"))
  for name in ["T7", "U6"] { player.guess(landing(name, 2020)) }
  player.guess(landing("U7", 2019))
  for key in ["m", "d"] { frames.push(player.frame_after(key)) }
  for palette in ColorSupport.all {
    expect frames.flat_map(frame => invisible_text(frame, palette).keys()) == []
  }
}
