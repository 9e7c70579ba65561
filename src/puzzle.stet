// Deals a puzzle: a valley, a true landing, and surveys that leave a few histories open.
part fairness

import random
import ./calendar
import ./deduction { Outcome }
import ./grid { Place }
import ./inquiry { Inquiry }
import ./spread { Landing, Weed }
import ./survey { Survey }
import ./valley { Valley }

// The same number always gives the same puzzle.
pub type ValleyNumber = u32

// A survey where two histories differ rules one out, so three can always tell four apart.
const fewest_histories = 3
const most_histories = inquiry.survey_allowance + 1

// The weed is all over the valley, but there's still bare ground to reason from.
const fewest_patches = 150
const most_patches = 255

// The first survey's patch is this many years younger than the landing, which gives the player a
// short trail to follow back. But it's never younger than `least_first_age`.
const trails = [2, 3]
const least_first_age = 3

// Opening surveys are at least this many steps apart, along the rows and columns.
const survey_spacing = 4

// A valley that has no puzzle in this many tries is dropped for the next one.
const tries_per_valley = 200

// All that a player can tell about the true landing from how valleys are dealt.
spec fn suits_the_dealer(valley: Valley, source: Landing, surveys: [Survey]) -> Bool {
  150 <= spread.weed_today(valley, source).patch_count() <= 255 and match surveys.first()?.age {
    some(5) => source.year == 2019
    some(4) => 2019 <= source.year <= 2020
    some(3) => 2020 <= source.year <= 2022
    else => false
  }
}

pub fn deal(number: ValleyNumber) -> Inquiry {
  // The opening surveys leave three or more histories, but no more than the player can tell apart.
  claim 3 <= deduction.histories(result.valley, result.surveys).size <= result.surveys_left() + 1
  claim result.surveys_left() == 3 and result.report is none

  // Knowing how valleys are dealt rules out none of them.
  claim every today in deduction.histories(result.valley, result.surveys) {
    any source in deduction.all_landings(result.valley) {
      spread.weed_today(result.valley, source) == today
        and suits_the_dealer(result.valley, source, result.surveys)
    }
  }

  var rng = random.new(number)
  loop {
    drawn = valley.generate(edit rng)
    outcomes = deduction.all_outcomes(drawn)
    for _ in 0..tries_per_valley {
      truth = rng.choice(outcomes) else panic("a river has banks")
      proposal = propose(drawn, truth, edit rng) else continue
      histories = deduction.fitting(outcomes, proposal.surveys)
      if fewest_histories <= histories.size <= most_histories
          and histories.all(today => could_be_true(today, outcomes, proposal.surveys[0])) {
        return proposal
      }
    }
  }
}

// The ages that the first survey may show if this is the truth, one for each length of trail. There
// are none if it can't be the truth. This is all that the dealer asks of the truth, and it asks the
// same of every history that fits, so that it's no hint.
fn first_ages(outcome: Outcome) -> List<Int> {
  if not (fewest_patches <= outcome.today.patch_count() <= most_patches) { return [] }

  trails.map(trail => max(calendar.age_today(outcome.landing.year) - trail, least_first_age))
}

// Whether a landing that leaves this valley today could have been dealt this first survey.
fn could_be_true(today: Weed, outcomes: [Outcome], first_survey: Survey) -> Bool {
  first_survey.age is some(age)
    and outcomes.any(outcome => outcome.today == today and first_ages(outcome).has(age))
}

fn propose(valley: Valley, truth: Outcome, edit rng: random.Rng) -> Inquiry? {
  proved require valley.land.terrain(truth.landing.place).is_floodplain

  claim if result is some(proposal) {
    proposal.valley == valley and proposal.surveys_left() == 3 and proposal.report is none
  }

  first_age = try rng.choice(first_ages(truth))
  Inquiry.new(valley, truth.landing, try opening_squares(valley, truth.today, first_age, edit rng))
}

// The first survey is of the oldest patch that's shown. The rest are younger or bare, and test the
// guesses that it leads to.
fn opening_squares(
  valley: Valley,
  today: Weed,
  first_age: Int,
  edit rng: random.Rng,
) -> List<Place>? {
  wanted_ages: List<Int?> = [first_age, first_age - 1, rng.between(1, 2), rng.below(2), none, none]

  var chosen = List<Place>()
  for age in wanted_ages {
    choices = grid.places.filter(place => {
      valley.land.terrain(place).can_grow
        and today.age(place) == age
        and chosen.all(other => are_apart(place, other))
    })

    chosen.push(try rng.choice(choices))
  }

  chosen
}

fn are_apart(a: Place, b: Place) -> Bool {
  (a.column - b.column).abs() + (a.row - b.row).abs() >= survey_spacing
}
