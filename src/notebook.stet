// The landings that the player has tried, and what the surveys say of them. Nothing here sees the
// truth.
import ./calendar { Age }
import ./deduction
import ./grid { Place }
import ./spread { Landing, LandingYear, Weed }
import ./survey { Survey }
import ./valley { Valley }

// One history: the valley that it leaves today, and the landings that leave it, in the order tried.
// The valley is kept since running hundreds of landings again would make each key wait.
pub data Row { today: Frozen<Weed>, landings: List<Landing> } where not landings.is_empty()

// The landing that the row is named for.
pub fn Row.first(self) -> Landing { @landings[0] }

// The different things that a survey of this square could find, if one of these rows is true.
pub fn answers(rows: [Row], place: Place) -> List<Age?> {
  claim every age: Age? {
    result.has(age) == any row in rows { row.today.value.age(place) == age }
  }

  claim result.all_distinct(age => age)

  var different = List<Age?>()
  for row in rows { different.push_unique(row.today.value.age(place)) }
  different
}

// No verdict is stored, so none can be out of date.
pub type Notebook {
  pub readonly valley: Valley,
  // In the order in which they were first tried.
  rows: List<Row> = [],
}
  // Each row's valley is the one that its landings leave, and each of those could be reported.
  claim every row in @rows {
    every landing in row.landings {
      @valley.land.terrain(landing.place).is_floodplain
        and spread.weed_today(@valley, landing) == row.today.value
    }
  }

  // No history has two rows, and no landing is noted twice.
  claim @rows.all_distinct(row => row.today.value)
  claim every row in @rows { row.landings.all_distinct(landing => landing) }

pub spec fn Notebook.has(self, landing: Landing) -> Bool {
  any row in @rows { row.landings.has(landing) }
}

pub spec fn Notebook.size(self) -> Int { @rows.sum(row => row.landings.size) }

pub fn Notebook.new(valley: Valley) -> Notebook {
  claim result.valley == valley and result.size() == 0
  claim every landing: Landing { not result.has(landing) }

  Notebook { valley }
}

pub fn Notebook.note(edit self, landing: Landing) {
  proved require @valley.land.terrain(landing.place).is_floodplain

  // This landing is added, once, and no other is added or lost.
  claim every other: Landing { @has(other) == ((old self).has(other) or other == landing) }
  claim @size() == (old self).size() + if (old self).has(landing) { 0 } else { 1 }
  claim @valley == old @valley

  today = spread.weed_today(@valley, landing)
  if @rows.find_where(row => row.today.value == today) is some(at) {
    @rows[at].landings.push_unique(landing)
  } else {
    @rows.push(Row { today: Frozen.of(today), landings: [landing] })
  }
}

pub fn Notebook.landing_count(self) -> Size {
  claim result == @size()

  @rows.sum(row => row.landings.size)
}

// Rows that agree with more surveys come first, and ties go to the first tried.
pub fn Notebook.ranked(self, surveys: [Survey]) -> List<Row> {
  claim is_permutation(result, @rows)
  claim every at in 1..result.size {
    survey.count_agreeing(result[at - 1].today.value, surveys)
      >= survey.count_agreeing(result[at].today.value, surveys)
  }

  @rows.sorted_by(row => -survey.count_agreeing(row.today.value, surveys))
}

// The rows that agree with every survey, in the order tried.
pub fn Notebook.fitting(self, surveys: [Survey]) -> List<Row> {
  // Each is a different history that the title bar counts, and no tried one that fits is left out.
  claim result.all_distinct(row => row.today.value)
  claim every row in result {
    @has(row.first())
      and row.today.value == spread.weed_today(@valley, row.first())
      and deduction.histories(@valley, surveys).has(row.today.value)
  }

  claim every landing: Landing {
    if @has(landing) and survey.fits(spread.weed_today(@valley, landing), surveys) {
      any row in result { row.landings.has(landing) }
    }
  }

  @rows.filter(row => survey.fits(row.today.value, surveys))
}

// A year that was tried on some square, and how many surveys that landing agrees with.
pub data Score { year: LandingYear, agreeing: Size }

// The earliest year comes first.
pub fn Notebook.scores_at(self, place: Place, surveys: [Survey]) -> List<Score> {
  claim every score: Score {
    result.has(score)
      == (@has(Landing { place, year: score.year })
        and score.agreeing == survey.count_agreeing(
          spread.weed_today(@valley, Landing { place, year: score.year }),
          surveys,
        ))
  }

  spread.landing_years.filter_map(year => {
    Score { year, agreeing: try @count_agreeing(Landing { place, year }, surveys) }
  })
}

// Returns none if the landing wasn't tried.
fn Notebook.count_agreeing(self, landing: Landing, surveys: [Survey]) -> Size? {
  claim result
    == if @has(landing) {
      some(survey.count_agreeing(spread.weed_today(@valley, landing), surveys))
    } else {
      none
    }

  row = try @rows.first_where(row => row.landings.has(landing))
  survey.count_agreeing(row.today.value, surveys)
}
