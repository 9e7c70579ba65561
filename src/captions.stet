// The words around the map: the title bar's counts, the lines below the map and the hint beside
// Tab.
import ./app { App }
import ./calendar
import ./spread
import ./survey
import ./valley { Flood }

pub fn progress_line(app: App) -> Text {
  if app.inquiry.report is some(made) {
    return if made.is_win { "source found" } else { "source missed" }
  }

  histories = app.open_histories.size.with_noun("history fits", "histories fit")
  "{histories} · {app.inquiry.surveys_left().with_noun("survey", "surveys")} left"
}

// The lines that are right below the map, which has room for three.
pub fn map_lines(app: App) -> List<Text> {
  match app.layer {
    :guess | :comparison => [cursor_line(app), origins_line(app), guess_line(app)]
    :tried => [cursor_line(app), tried_line(app), guess_line(app)]
    :decision => [unfound_line(app)] + answer_lines(app)
  }
}

// Says what the map shows.
pub fn layer_line(app: App) -> Text {
  match app.layer {
    :guess => season_line(app)
    :comparison => comparison_line(app)
    :tried => "Each square you've tried shows the most surveys that one of its years fits."
    :decision => "Each digit counts the answers a survey could get. At a !, no two are the same."
  }
}

fn cursor_square(app: App) -> Text {
  "{app.cursor.name()} {app.inquiry.valley.land.terrain(app.cursor).name}"
}

fn cursor_line(app: App) -> Text {
  var line = cursor_square(app)
  if app.inquiry.survey_at(app.cursor) is some(found) {
    line.add(" · survey: {survey.age_words(found.age)}")
  }

  if app.guess is not none {
    age = app.weed_at(app.when).age(app.cursor)
    will_be_torn_out = age is not none and age != app.weed_at(calendar.today).age(app.cursor)
    line.add(" · guess: {if will_be_torn_out { "won't last" } else { survey.age_words(age) }}")
  }

  line
}

fn origins_line(app: App) -> Text {
  origins = app.seed_origins()
  if origins.is_empty() {
    return "No seed can take root here this {app.when.season.name}."
  }

  "Seed can come here from {origins.map(place => place.name()).join(", ")}."
}

fn tried_line(app: App) -> Text {
  scores = app.notebook.scores_at(app.cursor, app.inquiry.surveys)
  if scores.is_empty() { return "You haven't tried a landing here." }

  scores.map(score => "{score.year} fits {score.agreeing}").join(", ")
}

fn unfound_line(app: App) -> Text {
  "{cursor_square(app)} · {app.unfound().with_noun("history is", "histories are")} yet to be found"
}

// At most four histories fit a valley that's dealt, so these take at most two lines.
fn answer_lines(app: App) -> List<Text> {
  answers = app.fitting_entries().map(entry => {
    "{entry.first().short_name()}: {survey.age_words(entry.today.value.age(app.cursor))}"
  })

  answers.chunks(2).map(pair => pair.join(" · "))
}

fn guess_line(app: App) -> Text {
  title = app.title(app.slot)
  landing = app.guess else return "{title}: none yet. Enter lands one in {app.landing_year}."
  patches = app.weed_at(app.when).patch_count().with_noun("patch", "patches")
  "{title}: {landing.name()}, {patches}, {tally(app)}"
}

// Before today, a survey that doesn't agree yet may only be waiting for its year.
fn tally(app: App) -> Text {
  verdicts = app.inquiry.surveys.filter_map(found => app.verdict(found))
  agreeing = verdicts.count(verdict => verdict == :agrees)
  if app.when == calendar.today { return "fits {agreeing} of {verdicts.size}" }
  "{agreeing}✓ {verdicts.size - agreeing}✗ so far"
}

// Names the other guess, so that the player needn't switch to remember it.
pub fn other_guess_hint(app: App) -> Text {
  title = app.title(app.slot.other())
  landing = app.other_guess else return title
  "{title} ({landing.short_name()})"
}

fn comparison_line(app: App) -> Text {
  differences = app.weed_at(calendar.today).count_differences(app.other_weed_today())
  if differences == 0 { return "The two leave the same valley today." }

  "They differ in {differences.with_noun("square", "squares")}. Each shows the age in "
    + "{app.title(app.slot)}, then in {app.title(app.slot.other())}."
}

// Says what happened in the season that the map shows.
fn season_line(app: App) -> Text {
  year = app.when.year
  record = app.inquiry.valley.record(year)
  match app.when.season {
    :spring => "Spring {year}: {flood_story(record.flood)}"
    :summer => "Summer {year}: the mower drops seed {spread.mower_carry} further along its route."
    :autumn => "Autumn {year}: the wind blows seed {record.wind.carry} {record.wind.toward.name}."
    :winter if app.when == calendar.today => "Today, the last day of {year}."
    :winter if app.guess is some(landing) and landing.year == year => {
      "Winter {year}: the weed comes ashore at {landing.place.name()}. Space steps on, and p plays."
    }
    :winter => "Winter {year}: roots creep one square north, south, east and west."
  }
}

fn flood_story(flood: Flood) -> Text {
  match flood.level {
    :dry => "there's no flood."
    :low => "a low flood carries seed {flood.carry} east along the banks."
    :high => "a high flood carries seed {flood.carry} east and strips the banks."
  }
}

// No caption depends on the source until the report is in. Any new one belongs here too.
pub proof fn captions_keep_the_secret(one: App, other: App) {
  require one.looks_like(other)

  claim progress_line(one) == progress_line(other)
  claim cursor_line(one) == cursor_line(other)
  claim origins_line(one) == origins_line(other)
  claim guess_line(one) == guess_line(other)
  claim other_guess_hint(one) == other_guess_hint(other)
  claim comparison_line(one) == comparison_line(other)
  claim season_line(one) == season_line(other)
  claim tried_line(one) == tried_line(other)
  claim unfound_line(one) == unfound_line(other)
  claim answer_lines(one) == answer_lines(other)
  claim map_lines(one) == map_lines(other)
  claim layer_line(one) == layer_line(other)
}
