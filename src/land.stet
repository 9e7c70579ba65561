// The lie of the land: a river that flows east, its floodplain, and the fields and woods beyond.
import random
import ./grid { Column, Direction, Place, Row }

// How many squares the floodplain reaches from the water, on each side.
pub const floodplain_depth = 3

// The river is two rows wide. This is its northern row, which leaves room for both floodplains.
pub type RiverRow = Int where 4 <= it <= 10

pub table Terrain | can_grow: Bool | is_floodplain: Bool {
  river           | false          | false
  bank            | true           | true
  meadow          | true           | true
  field           | true           | false
  wood            | false          | false
}

claim every terrain: Terrain { terrain.can_grow == (terrain != :river and terrain != :wood) }
claim every terrain: Terrain { terrain.is_floodplain == (terrain is :bank | :meadow) }

// Trees only count as a wood beyond the floodplain.
pub data Land { river: [RiverRow; grid.width], has_trees: [Bool; grid.area] }

// How far north or south of the river a square is. That's 0 in the water and 1 on a bank.
pub fn Land.distance_to_river(self, place: Place) -> Int {
  claim result
    == min((place.row - @river[place.column]).abs(), (place.row - @river[place.column] - 1).abs())

  north_row = @river[place.column]
  if place.row < north_row { north_row - place.row } else { max(place.row - north_row - 1, 0) }
}

pub fn Land.terrain(self, place: Place) -> Terrain {
  spec rows_away = @distance_to_river(place)
  claim match result {
    :river => rows_away == 0
    :bank => rows_away == 1
    :meadow => 2 <= rows_away <= 3
    :field => rows_away > 3 and not @has_trees[place.index()]
    :wood => rows_away > 3 and @has_trees[place.index()]
  }

  match @distance_to_river(place) {
    0 => :river
    1 => :bank
    distance if distance <= floodplain_depth => :meadow
    _ if @has_trees[place.index()] => :wood
    else => :field
  }
}

const wood_count = 6
const trees_per_wood = 14

pub fn generate(edit rng: random.Rng) -> Land {
  Land { river: wandering_river(edit rng), has_trees: scattered_woods(edit rng) }
}

// The river shifts by at most a row for each column, so its water is always joined up.
fn wandering_river(edit rng: random.Rng) -> [RiverRow; grid.width] {
  var river: [RiverRow; grid.width] = [7; grid.width]
  var row: RiverRow = rng.between(5, 9), drift = if rng.chance(0.5) { 1 } else { -1 }
  for column in 0..grid.width {
    river[column] = row
    if rng.chance(0.15) { drift = -drift }
    if rng.chance(0.5) {
      if RiverRow.of(row + drift) is some(next) { row = next } else { drift = -drift }
    }
  }

  river
}

// Each wood is a short random walk from the northern or southern edge.
fn scattered_woods(edit rng: random.Rng) -> [Bool; grid.area] {
  var has_trees = [false; grid.area]
  for wood in 0..wood_count {
    row = if wood % 2 == 0 { 0 } else { grid.height - 1 }
    var place = Place { column: rng.below(grid.width), row }
    for _ in 0..trees_per_wood {
      has_trees[place.index()] = true
      if place.moved(Direction.all[rng.below(Direction.all.size)], 1) is some(next) { place = next }
    }
  }

  has_trees
}

test "every column has the river, with a bank and two meadows on each side" (seed: u32) {
  var rng = random.new(seed)
  land = generate(edit rng)
  for column in 0..grid.width {
    north_row = land.river[column]
    crossing = List.filled_by(8, at => land.terrain(Place { column, row: north_row - 3 + at }))
    expect crossing == [:meadow, :meadow, :bank, :river, :river, :bank, :meadow, :meadow]
    if column > 0 { expect (north_row - land.river[column - 1]).abs() <= 1 }
  }
}
