// The rules of spread. The true history and the player's guesses both go through `weed_at`.
import ./calendar { Age, When, Year }
import ./grid { Direction, Place }
import ./valley { Route, Valley }

// The mower drops seed this many squares further along its route.
pub const mower_carry = 5

const creep_directions: List<Direction> = [:north, :east, :south, :west]

// A later landing wouldn't have had the time to get all over the valley.
pub const last_landing_year = 2022
pub type LandingYear = Int where calendar.first_year <= it <= last_landing_year
pub const landing_years: List<LandingYear> = [2019, 2020, 2021, 2022]

// The weed comes ashore in winter.
pub data Landing { place: Place, year: LandingYear }

pub fn Landing.name(self) -> Text { "{@place.name()} in {@year}" }
pub fn Landing.short_name(self) -> Text { "{@place.name()} {@year}" }
pub fn Landing.when(self) -> When { When { year: @year, season: :winter } }

// For each square, the year in which its patch took root, or none if it's bare.
pub data Weed { rooted: [Year?; grid.area] }

pub const no_weed = Weed { rooted: [none; grid.area] }

pub fn Weed.at(self, place: Place) -> Year? { @rooted[place.index()] }
pub fn Weed.patch_count(self) -> Size { @rooted.count(year => year is not none) }

pub fn Weed.count_differences(self, other: Weed) -> Size {
  // The player is told that two guesses leave the same valley only if they'd win or lose together.
  claim (result == 0) == (self == other)

  grid.places.count(place => @at(place) != other.at(place))
}

// How old the square's patch will be today, if it lasts.
pub fn Weed.age(self, place: Place) -> Age? {
  claim if @at(place) is some(rooted) {
    result is some(age) and rooted + age == 2026
  } else {
    result is none
  }

  calendar.age_today(try @at(place))
}

// A patch sets seed from the year after it took root.
pub fn Weed.is_seeding(self, place: Place, year: Year) -> Bool {
  @at(place) is some(rooted) and rooted < year
}

// The rules as the help gives them: whether this season takes seed from one square to another.
pub spec fn carries(valley: Valley, when: When, from: Place, to: Place) -> Bool {
  opaque

  record = valley.record(when.year)
  from_water = valley.land.distance_to_river(from)
  match when.season {
    :spring => {
      is_covered = match record.flood.level {
        :dry => false
        :low => valley.land.terrain(from) == :bank
        :high => valley.land.terrain(from) is :bank | :meadow
      }

      is_covered
        and to.column == from.column + record.flood.carry
        and valley.land.distance_to_river(to) == from_water
    }
    :summer => record.route.find(from) is some(at) and record.route.get(at + 5) == some(to)
    :autumn => grid.lies(from, record.wind.toward, record.wind.carry, to)
    :winter => (to.column - from.column).abs() + (to.row - from.row).abs() == 1
  }
}

// Where this season would take the seed of a patch at `from`, whether or not it can grow there.
pub fn destinations(valley: Valley, when: When, from: Place) -> List<Place> {
  claim every to: Place { result.has(to) == carries(valley, when, from, to) }

  record = valley.record(when.year)
  match when.season {
    :spring => washed_to(valley, when.year, from)
    :summer => listed(mown_to(record.route, from))
    :autumn => listed(from.moved(record.wind.toward, record.wind.carry))
    :winter => creep_directions.filter_map(direction => from.moved(direction, 1))
  }
}

// The squares whose seed this season would take to `to`.
pub fn origins(valley: Valley, when: When, to: Place) -> List<Place> {
  claim every from: Place {
    result.has(from) == (valley.land.terrain(from).can_grow and carries(valley, when, from, to))
  }

  proof grid.no_square_is_left_out()
  grid.places.filter(from => {
    valley.land.terrain(from).can_grow and destinations(valley, when, from).has(to)
  })
}

fn listed(place: Place?) -> List<Place> {
  if place is some(only) { [only] } else { [] }
}

// A flood leaves seed downstream on both sides of the river, as far from the water as it began.
fn washed_to(valley: Valley, year: Year, from: Place) -> List<Place> {
  if not valley.is_flooded(from, year) { return [] }

  column = grid.Column.of(from.column + valley.record(year).flood.carry) else return []
  distance = valley.land.distance_to_river(from)
  north_row = valley.land.river[column]
  [Place { column, row: north_row - distance }, Place { column, row: north_row + 1 + distance }]
}

fn mown_to(route: Route, from: Place) -> Place? { route.get((try route.find(from)) + mower_carry) }

// A high flood tears out whatever grows on the banks, though it still carries off the seed.
pub fn is_torn_out(valley: Valley, when: When, place: Place) -> Bool {
  claim result
    == (when.season == :spring
      and valley.record(when.year).flood.level == :high
      and valley.land.distance_to_river(place) == 1)

  when.season == :spring
    and valley.record(when.year).flood.level == :high
    and valley.land.terrain(place) == :bank
}

// Returns the weed as it is after one more season.
pub fn advance(valley: Valley, weed: Weed, when: When) -> Weed {
  // A patch stays, and keeps its age, unless it's torn out. Otherwise a square gets a new patch
  // just when it can grow one and a patch that was already seeding reaches it.
  claim every place: Place {
    if weed.at(place) is not none and not is_torn_out(valley, when, place) {
      result.at(place) == weed.at(place)
    } else if valley.land.terrain(place).can_grow and is_reached(valley, weed, when, place) {
      result.at(place) == some(when.year)
    } else {
      result.at(place) is none
    }
  }

  // Nothing but a high flood, right beside the water, ever removes a patch or changes its age.
  claim every place: Place {
    if weed.at(place) is not none and result.at(place) != weed.at(place) {
      when.season == :spring
        and valley.record(when.year).flood.level == :high
        and valley.land.distance_to_river(place) == 1
    }
  }

  has_seed = fallen_seed(valley, weed, when)
  var next = no_weed
  for index in 0..grid.area {
    place = grid.place_with_index(index)
    next.rooted[index] = next_patch(valley, when, place, weed.at(place), has_seed[index])
  }

  next
}

fn next_patch(valley: Valley, when: When, place: Place, patch: Year?, has_seed: Bool) -> Year? {
  if patch is not none and not is_torn_out(valley, when, place) { return patch }
  if has_seed and valley.land.terrain(place).can_grow { when.year } else { none }
}

spec fn is_reached(valley: Valley, weed: Weed, when: When, place: Place) -> Bool {
  any from in grid.places {
    weed.at(from) is some(rooted) and rooted < when.year and carries(valley, when, from, place)
  }
}

fn fallen_seed(valley: Valley, weed: Weed, when: When) -> [Bool; grid.area] {
  claim every place: Place {
    result[place.index()] == is_reached(valley, weed, when, place)
  }

  var has_seed = [false; grid.area]
  for from in grid.places {
    if not weed.is_seeding(from, when.year) { continue }
    for to in destinations(valley, when, from) { has_seed[to.index()] = true }
  }

  has_seed
}

// The valley is bare until the winter of the landing, when it has that one patch. From then on,
// each season is one `advance` from the season before.
spec fn history(valley: Valley, landing: Landing, when: When) -> Weed {
  decreases when.index()

  if when.year > landing.year and when.previous() is some(before) {
    return advance(valley, history(valley, landing, before), when)
  }

  var weed = no_weed
  if when.year == landing.year and when.season == :winter {
    weed.rooted[landing.place.index()] = landing.year
  }

  weed
}

// Runs a landing forward to the end of a season.
pub fn weed_at(valley: Valley, landing: Landing, until: When) -> Weed {
  claim result == history(valley, landing, until)

  // Nothing is older than the landing, or grows before its time.
  claim every place: Place {
    if result.at(place) is some(rooted) { landing.year <= rooted <= until.year }
  }

  // The weed never spreads into the river or a wood.
  claim every place: Place {
    if result.at(place) is not none {
      place == landing.place or valley.land.terrain(place).can_grow
    }
  }

  if until.index() < landing.when().index() { return no_weed }

  var weed = no_weed
  weed.rooted[landing.place.index()] = landing.year
  for index in landing.when().index() + 1..until.index() + 1 {
    invariant weed == history(valley, landing, calendar.seasons[index - 1])

    weed = advance(valley, weed, calendar.seasons[index])
  }

  weed
}

pub fn weed_today(valley: Valley, landing: Landing) -> Weed {
  claim result == weed_at(valley, landing, When { year: 2026, season: :winter })

  weed_at(valley, landing, calendar.today)
}

// A patch that wasn't there a season ago is the landing, or grew from the seed of one that was.
pub proof fn nothing_comes_from_nowhere(
  valley: Valley,
  landing: Landing,
  before: When,
  when: When,
  place: Place,
) {
  require calendar.follows(before, when)
  require weed_at(valley, landing, when).at(place) is not none
  require weed_at(valley, landing, when).at(place) != weed_at(valley, landing, before).at(place)

  claim weed_at(valley, landing, when).at(place) == some(when.year)
  claim (place == landing.place and when == landing.when())
    or is_reached(valley, weed_at(valley, landing, before), when, place)
}
