// The landings that the player has tried, and what the surveys say of them. Nothing here sees the
// truth.
import ./calendar { Age }
import ./grid { Place }
import ./spread { Landing, LandingYear, Weed }
import ./survey { Survey }
import ./valley { Valley }

// One history: the valley that it leaves today, and the landings that leave it, in the order tried.
// The valley is kept since running hundreds of landings again would make each key wait.
pub data Row { today: Frozen<Weed>, landings: List<Landing> } where not landings.is_empty()

// The landing that the row is named for.
pub fn Row.first(self) -> Landing { @landings[0] }

// The different things that a survey of this square could find, if one of these rows is true.
pub fn answers(rows: [Row], place: Place) -> List<Age?> {
  var different = List<Age?>()
  for row in rows { different.push_unique(row.today.value.age(place)) }
  different
}

// No verdict is stored, so none can be out of date.
pub type Notebook {
  pub readonly valley: Valley,
  // In the order in which they were first tried.
  rows: List<Row> = [],
}

pub fn Notebook.new(valley: Valley) -> Notebook { Notebook { valley } }

pub fn Notebook.note(edit self, landing: Landing) {
  today = spread.weed_today(@valley, landing)
  if @rows.find_where(row => row.today.value == today) is some(at) {
    @rows[at].landings.push_unique(landing)
  } else {
    @rows.push(Row { today: Frozen.of(today), landings: [landing] })
  }
}

pub fn Notebook.landing_count(self) -> Size { @rows.sum(row => row.landings.size) }

// Rows that agree with more surveys come first, and ties go to the first tried.
pub fn Notebook.ranked(self, surveys: [Survey]) -> List<Row> {
  @rows.sorted_by(row => -survey.count_agreeing(row.today.value, surveys))
}

// The rows that agree with every survey, in the order tried.
pub fn Notebook.fitting(self, surveys: [Survey]) -> List<Row> {
  @rows.filter(row => survey.fits(row.today.value, surveys))
}

// A year that was tried on some square, and how many surveys that landing agrees with.
pub data Score { year: LandingYear, agreeing: Size }

// The earliest year comes first.
pub fn Notebook.scores_at(self, place: Place, surveys: [Survey]) -> List<Score> {
  spread.landing_years.filter_map(year => {
    row = try @rows.first_where(row => row.landings.has(Landing { place, year }))
    Score { year, agreeing: survey.count_agreeing(row.today.value, surveys) }
  })
}
