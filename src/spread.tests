import random
import ./fixtures { landing, patches, straight_valley }

test "there's nothing before the landing, and one patch after it" {
  expect patches(straight_valley(:low), landing("C7", 2021), 2021, :autumn) == ""
  expect patches(straight_valley(:low), landing("C7", 2021), 2021, :winter) == "C7:1"
}

test "a low flood carries seed from a bank to both banks, and leaves the meadows alone" {
  expect patches(straight_valley(:low), landing("C7", 2021), 2022, :spring) == "C7:1 G7:2 G10:2"
  expect patches(straight_valley(:low), landing("C6", 2021), 2022, :spring) == "C6:1"
  expect patches(straight_valley(:dry), landing("C7", 2021), 2022, :spring) == "C7:1"
}

test "a high flood reaches the meadows, and tears out the banks" {
  expect patches(straight_valley(:high), landing("C12", 2021), 2022, :spring) == "G5:2 C12:1 G12:2"
  expect patches(straight_valley(:high), landing("C7", 2021), 2022, :spring) == "G7:2 G10:2"
}

test "a flood follows the river's bends" {
  var valley = straight_valley(:low)
  for column in 4..grid.width { valley.land.river[column] = 8 }
  expect patches(valley, landing("C7", 2021), 2022, :spring) == "C7:1 G8:2 G11:2"
}

test "the mower, the wind and the roots take turns, and a new patch waits a year to seed" {
  (valley, start) = (straight_valley(:dry), landing("C5", 2021))
  expect patches(valley, start, 2022, :summer) == "C5:1 H5:2"
  expect patches(valley, start, 2022, :autumn) == "C2:2 C5:1 H5:2"
  expect patches(valley, start, 2022, :winter) == "C2:2 C4:2 B5:2 C5:1 D5:2 H5:2 C6:2"
}

test "seed is lost in a wood, in the river, off the map and past the end of the route" {
  expect patches(straight_valley(:dry), landing("H5", 2021), 2022, :autumn) == "H5:1 M5:2"
  expect patches(straight_valley(:dry), landing("C11", 2021), 2022, :autumn) == "C11:1"
  expect patches(straight_valley(:high), landing("U5", 2021), 2022, :summer) == "U5:1"
}

test "a high flood can leave two landings with the same valley" {
  valley = straight_valley(:high)
  expect weed_today(valley, landing("A7", 2022)) == weed_today(valley, landing("A10", 2022))
  expect weed_today(valley, landing("A7", 2022)).patch_count() > 0
}

// The model follows the rules as the player is told them. It counts each patch's birthdays, and
// reads only the valley's data.
type Spot = (Int, Int)

fn model_shore_distance(valley: Valley, spot: Spot) -> Int {
  (x, y) = spot
  min((y - valley.land.river[x]).abs(), (y - valley.land.river[x] - 1).abs())
}

fn model_sow(valley: Valley, edit ages: Map<Spot, Int>, seeds: [Spot]) {
  for (x, y) in seeds {
    if not (0 <= x < 24 and 0 <= y < 16) or ages.has((x, y)) { continue }
    distance = model_shore_distance(valley, (x, y))
    if distance > 0 and not (distance > 3 and valley.land.has_trees[y * 24 + x]) {
      ages[(x, y)] = 0
    }
  }
}

fn model_parents(ages: Map<Spot, Int>) -> List<Spot> {
  ages.keys().filter(spot => ages.get(spot) != some(0))
}

fn model_flood(valley: Valley, edit ages: Map<Spot, Int>, flood: valley.Flood) {
  var seeds = List<Spot>()
  for (x, y) in model_parents(ages) {
    distance = model_shore_distance(valley, (x, y))
    is_wet = (flood.level == :low and distance == 1) or (flood.level == :high and distance <= 3)
    if not is_wet or x + flood.carry >= 24 { continue }
    for row in 0..16 {
      spot = (x + flood.carry, row)
      if model_shore_distance(valley, spot) == distance { seeds.push(spot) }
    }
  }

  if flood.level == :high {
    ages.retain((spot, _) => model_shore_distance(valley, spot) != 1)
  }

  model_sow(valley, edit ages, seeds)
}

fn model_ages_today(valley: Valley, start: Landing) -> Map<Spot, Int> {
  var ages = Map<Spot, Int>()
  ages[(start.place.column, start.place.row)] = 0
  for record in valley.records[start.year - 2019 + 1..] {
    for spot in ages.keys() { ages.increment(spot) }
    model_flood(valley, edit ages, record.flood)

    parents = model_parents(ages)
    route: List<Spot> = record.route.map(place => (Int(place.column), Int(place.row)))
    for at in 5..route.size {
      if parents.has(route[at - 5]) { model_sow(valley, edit ages, [route[at]]) }
    }

    compass = record.wind.toward.name
    east = Int(compass.contains("east")) - Int(compass.contains("west"))
    south = Int(compass.contains("south")) - Int(compass.contains("north"))
    for (x, y) in parents {
      blown = (x + east * record.wind.carry, y + south * record.wind.carry)
      model_sow(valley, edit ages, [blown, (x - 1, y), (x + 1, y), (x, y - 1), (x, y + 1)])
    }
  }

  ages
}

test "today's ages agree with a plain model" (seed: u32, column: grid.Column, year: LandingYear) {
  var rng = random.new(seed)
  drawn = valley.generate(edit rng)
  row = drawn.land.river[column] + [-3, -2, -1, 2, 3, 4][rng.below(6)]
  start = Landing { place: Place { column, row }, year }
  (weed, ages) = (weed_today(drawn, start), model_ages_today(drawn, start))
  for place in grid.places {
    expect weed.age(place) == ages.get((place.column, place.row))
  }
}
