// All that the player knows from the start: the land, and each year's flood, mowing and wind.
import random
import ./calendar { Year }
import ./grid { Column, Direction, Place, Row }
import ./land { Land }

// A flood covers the land up to `depth` squares from the water.
pub table FloodLevel | depth: Int {
  dry                | 0
  low                | 1
  high               | land.floodplain_depth
}

// `carry` is how many squares it takes seed.
pub data Flood { level: FloodLevel, carry: u8 }
pub data Wind { toward: Direction, carry: u8 }

// The squares that the mower cut, in order.
pub type Route = List<Place> where not it.is_empty()

pub data Record { flood: Flood, route: Route, wind: Wind }

pub data Valley { land: Land, records: List<Record> } where records.size == calendar.year_count

pub fn Valley.record(self, year: Year) -> read Record {
  claim result == @records[year - 2019]

  @records[year - calendar.first_year]
}

pub fn Valley.is_flooded(self, place: Place, year: Year) -> Bool {
  1 <= @land.distance_to_river(place) <= @record(year).flood.level.depth
}

pub fn generate(edit rng: random.Rng) -> Valley {
  ground = land.generate(edit rng)

  // Dealing these from a deck gives each valley a mix of floods, and winds from all round.
  var levels: List<FloodLevel> = [:dry, :dry, :low, :low, :low, :low, :high, :high]
  var directions = copy Direction.all
  rng.shuffle(edit levels)
  rng.shuffle(edit directions)

  records = List.filled_by(calendar.year_count, at => Record {
    flood: Flood { level: levels[at], carry: u8(rng.between(3, 6)) },
    route: mowing_route(ground, edit rng),
    wind: Wind { toward: directions[at], carry: u8(rng.between(3, 5)) },
  })

  Valley { land: ground, records }
}

const routes_to_try = 12

// The driver keeps out of the water and the woods as far as she can. She mostly works upstream,
// which takes the weed where no flood could.
fn mowing_route(ground: Land, edit rng: random.Rng) -> Route {
  choices = List.filled_by(routes_to_try, _ => route_across(edit rng))
  route = choices.min_by(choice => choice.count(place => not ground.terrain(place).can_grow))
    else panic("there are routes to choose from")

  if rng.chance(0.7) { route.reversed() } else { route }
}

// Runs east along one side of the valley, crosses it, and carries on along the other.
fn route_across(edit rng: random.Rng) -> Route {
  north: Row = rng.between(1, 6)
  south: Row = rng.between(9, 14)
  (first_row, last_row) = if rng.chance(0.5) { (north, south) } else { (south, north) }
  crossing: Column = rng.between(6, 17)

  var route = List<Place>()
  for column in rng.between(0, 3)..crossing { route.push(Place { column, row: first_row }) }
  for step in 0..south - north {
    route.push(Place { column: crossing, row: first_row + step * (last_row - first_row).sign() })
  }

  for column in crossing..=rng.between(20, 23) { route.push(Place { column, row: last_row }) }
  route
}

test "the mower moves a square at a time, and never cuts a square twice" (seed: u32) {
  var rng = random.new(seed)
  for record in generate(edit rng).records {
    expect Set.of(record.route).size == record.route.size
    for at in 1..record.route.size {
      (from, to) = (record.route[at - 1], record.route[at])
      expect (from.column - to.column).abs() + (from.row - to.row).abs() == 1
    }
  }
}

test "a low flood covers the banks, and a high one the whole floodplain" (seed: u32) {
  var rng = random.new(seed)
  valley = generate(edit rng)
  for year in calendar.first_year..=calendar.this_year {
    for place in grid.places {
      expect valley.is_flooded(place, year) == match valley.record(year).flood.level {
        :dry => false
        :low => valley.land.terrain(place) == :bank
        :high => valley.land.terrain(place).is_floodplain
      }
    }
  }
}
