// One search for the source. Only this module can see the truth, and it gives it out through
// surveys until the player has reported.
part inquiry_secrecy

import ./deduction
import ./grid { Place }
import ./spread { Landing, weed_today }
import ./survey { Survey }
import ./valley { Valley }

pub const survey_allowance = 3

pub data Report { landing: Landing, is_win: Bool }

pub type Inquiry {
  pub readonly valley: Valley,
  source: Landing,
  // The surveys that the player started with, and then her own.
  pub readonly surveys: List<Survey>,
  pub readonly opening_count: Size,
  pub readonly report: Report? = none,
}
  // The weed landed where the player can land a guess.
  claim @valley.land.terrain(@source.place).is_floodplain
  // Every survey gives the age that the true history leaves in its square today.
  claim every found in @surveys { found.age == weed_today(@valley, @source).age(found.place) }
  // The player never gets more surveys than she's allowed.
  claim @opening_count <= @surveys.size <= @opening_count + 3
  // A report is a win just when its history leaves every square as the true one does.
  claim if @report is some(made) {
    made.is_win == (weed_today(@valley, made.landing) == weed_today(@valley, @source))
  }

pub table Refusal  | message: Str {
  closed           | "The report is in. Press n for a new valley."
  already_surveyed | "That square has already been surveyed."
  barren           | "Nothing grows there, so it isn't worth a survey."
  no_surveys_left  | "There are no surveys left."
  out_of_reach     | "The weed came ashore on a bank (:) or a meadow (.) by the river."
}

pub fn Inquiry.new(valley: Valley, source: Landing, surveyed: [Place]) -> Inquiry {
  proved require valley.land.terrain(source.place).is_floodplain

  claim result.surveys_left() == 3 and result.report is none

  today = weed_today(valley, source)
  surveys = surveyed.map(place => Survey { place, age: today.age(place) })
  Inquiry { valley, source, surveys, opening_count: surveys.size }
}

pub fn Inquiry.surveys_left(self) -> Size {
  claim @surveys.size + result == @opening_count + 3

  @opening_count + survey_allowance - @surveys.size
}

pub fn Inquiry.survey_at(self, place: Place) -> Survey? {
  claim if result is some(found) { found.place == place and @surveys.has(found) }
  claim if result is none {
    every found in @surveys { found.place != place }
  }

  @surveys.first_where(found => found.place == place)
}

// Whether what a refusal says is true.
pub spec fn Inquiry.applies(self, refusal: Refusal, place: Place) -> Bool {
  match refusal {
    :closed => @report is not none
    :already_surveyed => any found in @surveys { found.place == place }
    :barren => @valley.land.terrain(place) is :river | :wood
    :no_surveys_left => @surveys.size == @opening_count + 3
    :out_of_reach => not @valley.land.terrain(place).is_floodplain
  }
}

pub fn Inquiry.survey_refusal(self, place: Place) -> Refusal? {
  claim if result is some(refusal) { refusal != :out_of_reach and @applies(refusal, place) }

  if @report is not none { return :closed }
  if @surveys.any(found => found.place == place) { return :already_surveyed }
  if @surveys_left() == 0 { return :no_surveys_left }
  if not @valley.land.terrain(place).can_grow { return :barren }
  none
}

pub fn Inquiry.survey(edit self, place: Place) -> Survey {
  claim succeeds
    == (old @report is none
      and (old self).surveys_left() > 0
      and @valley.land.terrain(place).can_grow
      and every found in old @surveys { found.place != place })
  claim if succeeds {
    result.place == place and @surveys == old @surveys + [result]
  }

  claim if fails { @surveys == old @surveys }
  claim @valley == old @valley and @source == old @source and @report == old @report
  claim @opening_count == old @opening_count

  if @survey_refusal(place) is some(refusal) { fail refusal }

  found = Survey { place, age: weed_today(@valley, @source).age(place) }
  @surveys.push(found)
  found
}

pub fn Inquiry.landing_refusal(self, place: Place) -> Refusal? {
  claim if result is some(refusal) {
    refusal is :closed | :out_of_reach and @applies(refusal, place)
  }

  if @report is not none { return :closed }
  if not @valley.land.terrain(place).is_floodplain { return :out_of_reach }
  none
}

pub fn Inquiry.file_report(edit self, landing: Landing) {
  // There's one report, and it can name any square of the floodplain.
  claim succeeds == (old @report is none and @valley.land.terrain(landing.place).is_floodplain)
  claim if succeeds { @report?.landing == some(landing) } else { @report == old @report }
  claim if succeeds { @report?.is_win == some((old self).would_win(landing)) }
  claim @valley == old @valley and @source == old @source and @surveys == old @surveys

  if @landing_refusal(landing.place) is some(refusal) { fail refusal }

  is_win = weed_today(@valley, landing) == weed_today(@valley, @source)
  @report = Report { landing, is_win }
}

pub fn Inquiry.revealed_source(self) -> Landing? {
  claim result == if @report is none { none } else { some(@source) }

  if @report is none { none } else { @source }
}

// Whether this landing would win, if it were reported.
pub spec fn Inquiry.would_win(self, landing: Landing) -> Bool {
  weed_today(@valley, landing) == weed_today(@valley, @source)
}

// The player is never told that a winning guess, such as the truth, disagrees with a survey.
pub proof fn a_winning_guess_fits(inquiry: Inquiry, guess: Landing) {
  require weed_today(inquiry.valley, guess) == weed_today(inquiry.valley, inquiry.source)

  claim survey.fits(weed_today(inquiry.valley, guess), inquiry.surveys)
}

// The truth is always among the histories that are counted, so the count never falls to none.
pub proof fn the_truth_is_counted(inquiry: Inquiry) {
  claim deduction.histories(inquiry.valley, inquiry.surveys)
    .has(weed_today(inquiry.valley, inquiry.source))
}

// Some landing always fits the surveys, and once one history is left, any landing that fits wins.
pub proof fn the_last_history_wins(inquiry: Inquiry) {
  require deduction.histories(inquiry.valley, inquiry.surveys).size <= 1

  claim survey.fits(weed_today(inquiry.valley, inquiry.source), inquiry.surveys)
  claim every guess: Landing {
    if inquiry.valley.land.terrain(guess.place).is_floodplain
        and survey.fits(weed_today(inquiry.valley, guess), inquiry.surveys) {
      weed_today(inquiry.valley, guess) == weed_today(inquiry.valley, inquiry.source)
    }
  }
}
