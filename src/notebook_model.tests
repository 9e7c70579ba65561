// Compares the notebook and its maps with a paper one, which lists each landing that's tried and
// works everything else out afresh. It shares no code with src/notebook.stet.
import ./fixtures { fitting_landings }
import ./grid { Place }
import ./keyboard { escape }
import ./player { Player }
import ./reading { lines_in, marks }
import ./spread { Landing, Weed }
import ./survey { Survey }

data Try { landing: Landing, today: Weed }
data Paper { tries: List<Try> = [], surveys: List<Survey> }

fn Paper.ticks(self, one: Try) -> Text {
  @surveys.map(found => if one.today.age(found.place) == found.age { "✓" } else { "✗" }).join("")
}

fn Paper.score(self, one: Try) -> Int { @ticks(one).count("✓") }

// The first try of each history that agrees with this many surveys.
fn Paper.histories_scoring(self, score: Int) -> List<Try> {
  @tries.filter(one => {
    @score(one) == score
      and @tries.first_where(other => other.today == one.today)?.landing == one.landing
  })
}

fn Paper.rows(self) -> List<Text> {
  var rows = List<Text>()
  for score in reverse 0..@surveys.size + 1 {
    for one in @histories_scoring(score) {
      rows.push("{one.landing.place.name()} {one.landing.year} {@ticks(one)} ({score})")
    }
  }

  rows
}

fn Paper.unsurveyed(self) -> List<Place> {
  grid.places.filter(place => @surveys.all(found => found.place != place))
}

fn Paper.tried_marks(self) -> List<Text> {
  @unsurveyed().filter_map(place => {
    here = @tries.filter(one => one.landing.place == place)
    "{place.name()} {try here.map(one => @score(one)).max()}"
  })
}

fn Paper.decision_marks(self) -> List<Text> {
  fitting = @histories_scoring(@surveys.size)
  @unsurveyed().filter_map(place => {
    answers = Set.of(fitting.map(one => one.today.age(place) else -1)).size
    if answers == 1 { return none }
    "{place.name()} {answers}{if answers == fitting.size { "!" } else { "" }}"
  })
}

// A landing that fits is rare, so it has a step of its own.
type Step = land(u16) | land_one_that_fits(u8) | survey(u16) | switch_guess | step_back | recall

test "the notebook and its maps agree with a paper one" (valley: u8, steps: List<Step>) {
  set_time_limit(120s)
  var player = Player.new(valley: valley)
  dealt = copy player.app.inquiry
  fitting = fitting_landings(dealt)
  var paper = Paper { surveys: dealt.surveys }
  for step in steps.first_items(18) {
    var wanted: Landing? = none
    match step {
      :land(n) => wanted = Landing { place: grid.places[n % grid.area], year: 2019 + n / 7 % 4 }
      :land_one_that_fits(n) => wanted = fitting[n % fitting.size]
      :survey(n) => player.app.carry_out(:survey(grid.places[n % grid.area]))
      :switch_guess => player.app.switch_guess()
      :step_back => player.app.step_back()
      :recall => _ = player.press("bj\r" + escape)
    }

    // Changing the year lands the last guess again, before the new one.
    landing = wanted else continue
    again = player.app.guess.map(last => Landing { place: last.place, year: landing.year })
    player.guess(landing)
    for made in [again else landing, landing] {
      if dealt.valley.land.terrain(made.place) is :bank | :meadow {
        paper.tries.push_unique(Try { landing: made, today: spread.weed_today(dealt.valley, made) })
      }
    }
  }

  paper.surveys = player.app.inquiry.surveys
  found = paper.histories_scoring(paper.surveys.size).size
  title_count = player.press("").lines()[0].cut_text(" histor").0.words().last() else ""
  lines = lines_in(player.press("b"), :notebook)
  expect lines[0].starts_with(
    "Found {found} of {title_count} that fit · {paper.tries.size} landing"
  )

  rows =
    lines.filter(line => line.contains("(")).map(line => line[2..].words().list()[..4].join(" "))
  expect rows == paper.rows().first_items(19)
  expect marks(player.press("bm")) == paper.tried_marks()
  expect marks(player.press("d"))
    == if found < 2 { paper.tried_marks() } else { paper.decision_marks() }
}
