// Squares, landings and valleys for the tests to share.
import ./calendar { When, Year }
import ./deduction
import ./grid { Place }
import ./inquiry { Inquiry }
import ./land { Land }
import ./spread { Landing, LandingYear }
import ./survey
import ./valley { Flood, Record, Valley, Wind }

pub fn square(name: Str) -> Place {
  grid.places.first_where(place => place.name() == name) else panic("there's no square {name}")
}

pub fn landing(name: Str, year: LandingYear) -> Landing { Landing { place: square(name), year } }

// The landings that agree with every survey.
pub fn fitting_landings(dealt: Inquiry) -> List<Landing> {
  deduction.all_landings(dealt.valley).filter(source => {
    survey.fits(spread.weed_today(dealt.valley, source), dealt.surveys)
  })
}

// This valley is simple enough to work out by hand. The river runs straight along rows 8 and 9, and
// there's a wood at H2. Every year is the same: this flood, which carries 4, the mower going east
// along row 5, and a wind that blows 3 north.
pub fn straight_valley(level: valley.FloodLevel) -> Valley {
  var ground = Land { river: [7; grid.width], has_trees: [false; grid.area] }
  ground.has_trees[square("H2").index()] = true
  record = Record {
    flood: Flood { level, carry: 4 },
    route: List.filled_by(grid.width, column => Place { column, row: 4 }),
    wind: Wind { toward: :north, carry: 3 },
  }

  Valley { land: ground, records: List.filled(calendar.year_count, record) }
}

// Lists the patches, and the last digit of the year in which each took root.
pub fn patches(valley: Valley, start: Landing, year: Year, season: calendar.Season) -> Text {
  weed = spread.weed_at(valley, start, When { year, season })
  grid.places.filter_map(place => weed.at(place).map(at => "{place.name()}:{at % 10}")).join(" ")
}
