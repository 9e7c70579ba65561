// Deals a puzzle: a valley, a true landing, and surveys that leave a few histories open.
part fairness

import random
import ./calendar
import ./deduction
import ./grid { Place }
import ./inquiry { Inquiry }
import ./spread { Landing, Weed }
import ./survey { Survey }
import ./valley { Valley }

// The same number always gives the same puzzle.
pub type ValleyNumber = u32

// A survey where two histories differ rules one out, so three can always tell four apart.
const fewest_histories = 3
const most_histories = inquiry.survey_allowance + 1

// The weed is all over the valley, but there's still bare ground to reason from.
const fewest_patches = 150
const most_patches = 255

// How many years younger than the landing the first survey's patch is meant to be.
const shortest_trail = 2
const longest_trail = 3

// A valley that has no puzzle in this many tries is dropped for the next one.
const tries_per_valley = 200

// All that a player can tell about the true landing from how valleys are dealt.
spec fn suits_the_dealer(valley: Valley, source: Landing, surveys: [Survey]) -> Bool {
  150 <= spread.weed_today(valley, source).patch_count() <= 255 and match surveys.first()?.age {
    some(5) => source.year == 2019
    some(4) => 2019 <= source.year <= 2020
    some(3) => 2020 <= source.year <= 2022
    else => false
  }
}

pub fn deal(number: ValleyNumber) -> Inquiry {
  // The opening surveys leave more than one history, but no more than the player can tell apart.
  claim 2 <= deduction.histories(result.valley, result.surveys).size <= result.surveys_left() + 1
  claim result.surveys_left() == 3 and result.report is none

  // Knowing how valleys are dealt rules out none of them.
  claim every today in deduction.histories(result.valley, result.surveys) {
    any source in deduction.all_landings(result.valley) {
      spread.weed_today(result.valley, source) == today
        and suits_the_dealer(result.valley, source, result.surveys)
    }
  }

  var rng = random.new(number)
  loop {
    drawn = valley.generate(edit rng)
    landings = deduction.all_landings(drawn)
    outcomes = deduction.all_outcomes(drawn)
    for _ in 0..tries_per_valley {
      source = rng.choice(landings) else panic("a river has banks")
      proposal = propose(drawn, source, edit rng) else continue
      histories = deduction.fitting(outcomes, proposal.surveys)
      if fewest_histories <= histories.size <= most_histories
          and histories.all(today => could_be_true(today, landings, outcomes, proposal.surveys)) {
        return proposal
      }
    }
  }
}

// Whether `propose` could have given these surveys for one of the landings that leave this valley
// today. Anything new that it asks of the truth has to be asked here too, or it's a hint.
fn could_be_true(today: Weed, landings: [Landing], outcomes: [Weed], surveys: [Survey]) -> Bool {
  if not is_well_spread(today) { return false }
  for at, source in landings {
    if outcomes[at] != today { continue }
    for trail in shortest_trail..=longest_trail {
      if surveys[0].age == oldest_age_shown(source, trail) { return true }
    }
  }

  false
}

fn is_well_spread(today: Weed) -> Bool { fewest_patches <= today.patch_count() <= most_patches }

fn propose(valley: Valley, source: Landing, edit rng: random.Rng) -> Inquiry? {
  proved require valley.land.terrain(source.place).is_floodplain

  claim if result is some(proposal) {
    proposal.valley == valley and proposal.surveys_left() == 3 and proposal.report is none
  }

  today = spread.weed_today(valley, source)
  if not is_well_spread(today) { return none }

  Inquiry.new(valley, source, try opening_squares(valley, source, today, edit rng))
}

// The oldest patch that's shown is at least three years old, and at most three years younger than
// the landing, which gives the player a short trail to follow back.
fn oldest_age_shown(source: Landing, trail: Int) -> Int {
  max(calendar.age_today(source.year) - trail, 3)
}

// The first survey is of that patch. The rest are younger or bare, and test what she finds.
fn opening_squares(
  valley: Valley,
  source: Landing,
  today: Weed,
  edit rng: random.Rng,
) -> List<Place>? {
  old_age = oldest_age_shown(source, rng.between(shortest_trail, longest_trail))
  wanted_ages: List<Int?> = [old_age, old_age - 1, rng.between(1, 2), rng.below(2), none, none]

  var chosen = List<Place>()
  for age in wanted_ages {
    choices = grid.places.filter(place => {
      valley.land.terrain(place).can_grow
        and today.age(place) == age
        and chosen.all(other => are_apart(place, other))
    })

    chosen.push(try rng.choice(choices))
  }

  chosen
}

fn are_apart(a: Place, b: Place) -> Bool {
  (a.column - b.column).abs() + (a.row - b.row).abs() >= 4
}
