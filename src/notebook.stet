// The landings that the player has tried, and what the surveys say of them. Nothing here sees the
// truth.
import ./calendar { Age }
import ./deduction
import ./grid { Place }
import ./spread { Landing, LandingYear, Weed }
import ./survey { Survey }
import ./valley { Valley }

// One history: the valley that it leaves today, and the landings that leave it, in the order tried.
// The valley is kept since running hundreds of landings again would make each key wait.
pub data Entry { today: Frozen<Weed>, landings: List<Landing> } where not landings.is_empty()

// The landing that the entry is named for.
pub fn Entry.first(self) -> Landing { @landings[0] }

// The different things that a survey of this square could find, if one of these entries is true.
pub fn answers(entries: [Entry], place: Place) -> List<Age?> {
  claim every age: Age? {
    result.has(age) == any entry in entries { entry.today.value.age(place) == age }
  }

  claim result.all_distinct(age => age)

  var different = List<Age?>()
  for entry in entries { different.push_unique(entry.today.value.age(place)) }
  different
}

// No verdict is stored, so none can be out of date.
pub type Notebook {
  pub readonly valley: Valley,
  // In the order in which they were first tried.
  entries: List<Entry> = [],
}
  // Each entry's valley is the one that its landings leave, and each of those could be reported.
  claim every entry in @entries {
    every landing in entry.landings {
      @valley.land.terrain(landing.place).is_floodplain
        and spread.weed_today(@valley, landing) == entry.today.value
    }
  }

  // No history has two entries, and no landing is noted twice.
  claim @entries.all_distinct(entry => entry.today.value)
  claim every entry in @entries { entry.landings.all_distinct(landing => landing) }

pub spec fn Notebook.has(self, landing: Landing) -> Bool {
  any entry in @entries { entry.landings.has(landing) }
}

pub spec fn Notebook.size(self) -> Int { @entries.sum(entry => entry.landings.size) }

pub fn Notebook.new(valley: Valley) -> Notebook {
  claim result.valley == valley and result.size() == 0
  claim every landing: Landing { not result.has(landing) }

  Notebook { valley }
}

pub fn Notebook.note(edit self, landing: Landing) {
  proved require @valley.land.terrain(landing.place).is_floodplain

  // This landing is added, once, and no other is added or lost.
  claim every other: Landing { @has(other) == ((old self).has(other) or other == landing) }
  claim @size() == (old self).size() + if (old self).has(landing) { 0 } else { 1 }
  claim @valley == old @valley

  today = spread.weed_today(@valley, landing)
  if @entries.find_where(entry => entry.today.value == today) is some(at) {
    @entries[at].landings.push_unique(landing)
  } else {
    @entries.push(Entry { today: Frozen.of(today), landings: [landing] })
  }
}

pub fn Notebook.landing_count(self) -> Size {
  claim result == @size()

  @entries.sum(entry => entry.landings.size)
}

// Entries that agree with more surveys come first, and ties go to the first tried.
pub fn Notebook.ranked(self, surveys: [Survey]) -> List<Entry> {
  claim is_permutation(result, @entries)
  claim every at in 1..result.size {
    survey.count_agreeing(result[at - 1].today.value, surveys)
      >= survey.count_agreeing(result[at].today.value, surveys)
  }

  @entries.sorted_by(entry => -survey.count_agreeing(entry.today.value, surveys))
}

// The entries that agree with every survey, in the order tried.
pub fn Notebook.fitting(self, surveys: [Survey]) -> List<Entry> {
  // Each is a different history that the title bar counts, and no tried one that fits is left out.
  claim result.all_distinct(entry => entry.today.value)
  claim every entry in result {
    @has(entry.first())
      and entry.today.value == spread.weed_today(@valley, entry.first())
      and deduction.histories(@valley, surveys).has(entry.today.value)
  }

  claim every landing: Landing {
    if @has(landing) and survey.fits(spread.weed_today(@valley, landing), surveys) {
      any entry in result { entry.landings.has(landing) }
    }
  }

  @entries.filter(entry => survey.fits(entry.today.value, surveys))
}

// A year that was tried on some square, and how many surveys that landing agrees with.
pub data Score { year: LandingYear, agreeing: Size }

// The earliest year comes first.
pub fn Notebook.scores_at(self, place: Place, surveys: [Survey]) -> List<Score> {
  claim every score: Score {
    result.has(score)
      == (@has(Landing { place, year: score.year })
        and score.agreeing == survey.count_agreeing(
          spread.weed_today(@valley, Landing { place, year: score.year }),
          surveys,
        ))
  }

  spread.landing_years.filter_map(year => {
    Score { year, agreeing: try @count_agreeing(Landing { place, year }, surveys) }
  })
}

// Returns none if the landing wasn't tried.
fn Notebook.count_agreeing(self, landing: Landing, surveys: [Survey]) -> Size? {
  claim result
    == if @has(landing) {
      some(survey.count_agreeing(spread.weed_today(@valley, landing), surveys))
    } else {
      none
    }

  entry = try @entries.first_where(entry => entry.landings.has(landing))
  survey.count_agreeing(entry.today.value, surveys)
}
