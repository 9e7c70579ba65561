// The years that the records cover, and their seasons.

pub const first_year = 2019
pub const this_year = 2026
pub const year_count = this_year - first_year + 1

pub type Year = Int where first_year <= it <= this_year

// Winter closes the year.
pub type Season = spring | summer | autumn | winter

// The end of one season.
pub data When { year: Year, season: Season }

pub const start = When { year: first_year, season: :spring }
pub const today = When { year: this_year, season: :winter }

// Every season on record, in order.
pub const seasons: List<When> = List.filled_by(4 * year_count, index => {
  When { year: first_year + index / 4, season: Season.all[index % 4] }
})

// The season's position in `seasons`.
pub fn When.index(self) -> Size { 4 * (@year - first_year) + Int(@season) }

// The order of the seasons, which claims use in place of `seasons` and `index`.
pub spec fn follows(earlier: When, later: When) -> Bool {
  match (earlier.season, later.season) {
    (:spring, :summer) | (:summer, :autumn) | (:autumn, :winter) => later.year == earlier.year
    (:winter, :spring) => later.year == earlier.year + 1
    else => false
  }
}

pub fn When.next(self) -> When? {
  claim if result is some(later) { follows(self, later) } else { self == today }

  seasons.get(@index() + 1)
}

pub fn When.previous(self) -> When? {
  claim if result is some(earlier) { follows(earlier, self) } else { self == start }

  seasons.get(@index() - 1)
}

pub type Age = Int where 0 <= it < year_count

// Today is the last day of the year, so the season in which a patch took root makes no difference
// to its age in whole years.
pub fn age_today(rooted: Year) -> Age {
  claim rooted + result == this_year

  this_year - rooted
}

test "the seasons run from the start of the records to today" {
  expect start.previous() is none and today.next() is none
  expect When { year: 2020, season: :winter }.next() == When { year: 2021, season: :spring }
  for index, when in seasons { expect when.index() == index }
}
