// What a survey found, and how a guess measures up to it.
import ./calendar { Age }
import ./grid { Place }
import ./spread { Weed }

// The age is none if the square is bare.
pub data Survey { place: Place, age: Age? }

// Each case describes the guess's patch.
pub table Verdict | words: Str {
  agrees          | "agrees"
  too_old         | "too old"
  too_young       | "too young"
  missing         | "missing"
  extra           | "extra"
}

pub fn Survey.judge(self, today: Weed) -> Verdict {
  claim (result == :agrees) == (today.age(@place) == @age)

  match (today.age(@place), @age) {
    (none, none) => :agrees
    (none, some(_)) => :missing
    (some(_), none) => :extra
    (some(guessed), some(found)) if guessed > found => :too_old
    (some(guessed), some(found)) if guessed < found => :too_young
    (some(_), some(_)) => :agrees
  }
}

pub fn fits(today: Weed, surveys: [Survey]) -> Bool {
  surveys.all(survey => survey.judge(today) == :agrees)
}

test "a verdict says which way the guess is wrong" {
  place = grid.places[0]
  var weed = spread.no_weed
  expect Survey { place, age: none }.judge(weed) == :agrees
  expect Survey { place, age: 0 }.judge(weed) == :missing

  weed.rooted[0] = 2023
  ages: List<Age?> = [none, 2, 3, 4]
  expect ages.map(age => Survey { place, age }.judge(weed))
    == [:extra, :too_old, :agrees, :too_young]
}
