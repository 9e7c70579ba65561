// What a survey found, and how a guess measures up to it.
import ./calendar { Age, When }
import ./grid { Place }
import ./spread { Weed }

// The age is none if the square is bare.
pub data Survey { place: Place, age: Age? }

// Each case describes the guess's patch.
pub table Verdict | words: Str {
  agrees          | "agrees"
  too_old         | "too old"
  too_young       | "too young"
  missing         | "missing"
  extra           | "extra"
}

pub fn Survey.judge(self, today: Weed) -> Verdict {
  claim (result == :agrees) == (today.age(@place) == @age)
  claim match result {
    :agrees => true
    :too_old => today.age(@place) is some(guessed) and @age is some(found) and guessed > found
    :too_young => today.age(@place) is some(guessed) and @age is some(found) and guessed < found
    :missing => today.at(@place) is none and @age is not none
    :extra => today.at(@place) is not none and @age is none
  }

  match (today.age(@place), @age) {
    (none, none) => :agrees
    (none, some(_)) => :missing
    (some(_), none) => :extra
    (some(guessed), some(found)) if guessed > found => :too_old
    (some(guessed), some(found)) if guessed < found => :too_young
    (some(_), some(_)) => :agrees
  }
}

// The last season in which the surveyed patch could have taken root. A bare square has to stay so
// until today.
pub fn Survey.deadline(self) -> When {
  When { year: calendar.this_year - (@age else 0), season: :winter }
}

// Judges a history that has been run as far as `when`, where it has reached `now`. There's no
// verdict until the square has the patch that it will keep, or the surveyed one is overdue.
pub fn Survey.judge_so_far(self, now: Weed, today: Weed, when: When) -> Verdict? {
  // Stepping on never changes a verdict, and by today there always is one.
  claim result is none or result == some(@judge(today))
  claim if when == calendar.today { result is not none }

  has_lasting_patch = now.at(@place) is not none and now.at(@place) == today.at(@place)
  if has_lasting_patch or when.index() >= @deadline().index() { @judge(today) } else { none }
}

pub fn age_words(age: Age?) -> Text {
  years = age else return "bare"
  years.with_noun("year", "years")
}

pub fn fits(today: Weed, surveys: [Survey]) -> Bool {
  claim result == every found in surveys { today.age(found.place) == found.age }

  surveys.all(survey => survey.judge(today) == :agrees)
}

pub fn count_agreeing(today: Weed, surveys: [Survey]) -> Size {
  claim result == surveys.count(found => today.age(found.place) == found.age)

  surveys.count(survey => survey.judge(today) == :agrees)
}

test "a verdict says which way the guess is wrong" {
  place = grid.places[0]
  var weed = spread.no_weed
  expect Survey { place, age: none }.judge(weed) == :agrees
  expect Survey { place, age: 0 }.judge(weed) == :missing

  weed.rooted[0] = 2023
  ages: List<Age?> = [none, 2, 3, 4]
  expect ages.map(age => Survey { place, age }.judge(weed))
    == [:extra, :too_old, :agrees, :too_young]
}

test "a verdict waits for a lasting patch, or for the end of the surveyed patch's year" {
  found = Survey { place: grid.places[0], age: 3 }
  var early = spread.no_weed
  early.rooted[0] = 2021
  (autumn, winter) = (When { year: 2023, season: :autumn }, When { year: 2023, season: :winter })
  expect found.judge_so_far(early, early, autumn) == :too_old
  expect found.judge_so_far(early, spread.no_weed, autumn) is none  // A flood will tear it out.
  expect found.judge_so_far(spread.no_weed, spread.no_weed, autumn) is none
  expect found.judge_so_far(spread.no_weed, spread.no_weed, winter) == :missing
}
