// What can be worked out from the records and the surveys alone. Nothing here sees the truth.
import ./grid { Place }
import ./spread { Landing, Weed }
import ./survey { Survey }
import ./valley { Valley }

// The different valleys that the surveys leave open.
pub fn histories(valley: Valley, surveys: [Survey]) -> List<Weed> {
  // None is missed, made up or counted twice.
  claim every landing: Landing {
    if valley.land.terrain(landing.place).is_floodplain
        and survey.fits(spread.weed_today(valley, landing), surveys) {
      result.has(spread.weed_today(valley, landing))
    }
  }

  claim every today in result { survey.fits(today, surveys) }
  claim every today in result {
    any landing: Landing {
      valley.land.terrain(landing.place).is_floodplain
        and spread.weed_today(valley, landing) == today
    }
  }

  claim result.all_distinct(today => today)

  fitting(all_outcomes(valley), surveys)
}

// A landing, and the valley that it leaves today.
pub data Outcome { landing: Landing, today: Weed }

// There's one for each landing that the player could pick.
pub fn all_outcomes(valley: Valley) -> List<Outcome> {
  all_landings(valley)
    .map(landing => Outcome { landing, today: spread.weed_today(valley, landing) })
}

pub fn all_landings(valley: Valley) -> List<Landing> {
  claim every landing: Landing {
    result.has(landing) == valley.land.terrain(landing.place).is_floodplain
  }

  prove every landing: Landing { grid.places[landing.place.index()] == landing.place }
  prove every landing: Landing { spread.landing_years.has(landing.year) }
  shore = grid.places.filter(place => valley.land.terrain(place).is_floodplain)
  shore.flat_map(place => spread.landing_years.map(year => Landing { place, year }))
}

// The valleys that agree with every survey. Landings that leave the same one count once, since they
// win or lose together.
pub fn fitting(outcomes: [Outcome], surveys: [Survey]) -> List<Weed> {
  claim every today: Weed {
    result.has(today)
      == (survey.fits(today, surveys) and any outcome in outcomes { outcome.today == today })
  }

  claim result.all_distinct(today => today)

  var found = List<Weed>()
  for outcome in outcomes {
    if survey.fits(outcome.today, surveys) { found.push_unique(outcome.today) }
  }

  found
}

// How many of these histories a survey of this square would rule out, smallest first. That depends
// on which is true, so there's more than one number unless they split evenly.
pub fn ruled_out_counts(open: [Weed], place: Place) -> List<Size> {
  claim every count: Size {
    result.has(count) == any supposed in open { count == ruled_out_if(supposed, open, place) }
  }

  claim result.is_sorted() and result.all_distinct(count => count)

  var counts = List<Size>()
  for at, supposed in open {
    invariant every done in open[..at] { counts.has(ruled_out_if(done, open, place)) }

    counts.push_unique(ruled_out_if(supposed, open, place))
  }

  counts.sorted()
}

// How many it rules out if `supposed` is the truth.
pub fn ruled_out_if(supposed: Weed, open: [Weed], place: Place) -> Size {
  open.count(other => other.age(place) != supposed.age(place))
}

// That's just how far the count of histories falls, once such a survey has been added.
pub proof fn the_count_falls_as_foreseen(
  valley: Valley,
  earlier: [Survey],
  later: [Survey],
  supposed: Weed,
  place: Place,
) {
  require later == earlier + [Survey { place, age: supposed.age(place) }]

  spec before = histories(valley, earlier)
  spec after = histories(valley, later)
  claim after.size == before.size - ruled_out_if(supposed, before, place)

  // Those that agree with the survey are all in `after`, and the other way around, so there are as
  // many of each.
  agreeing = before.filter(other => other.age(place) == supposed.age(place))
  prove every today in after { before.has(today) }
  pigeonhole(after, today => today, agreeing)
  pigeonhole(agreeing, today => today, after)
}

// It follows that whatever a survey finds where two open histories differ, fewer are open after it.
pub proof fn a_survey_leaves_fewer(
  valley: Valley,
  earlier: [Survey],
  later: [Survey],
  found: Survey,
  one: Weed,
  other: Weed,
) {
  require later == earlier + [found]
  require histories(valley, earlier).has(one)
  require histories(valley, earlier).has(other)
  require one.age(found.place) != other.age(found.place)

  claim histories(valley, later).size < histories(valley, earlier).size

  // If any history is left, the count falls as foreseen for that one, which can't agree with both
  // `one` and `other`.
  if histories(valley, later).first() is some(survivor) {
    the_count_falls_as_foreseen(valley, earlier, later, survivor, found.place)
  }
}
