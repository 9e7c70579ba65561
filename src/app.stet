// The state of the interface, and what the player can do to it.
import ./calendar { When }
import ./deduction
import ./grid { Direction, Place }
import ./inquiry { Inquiry }
import ./puzzle { ValleyNumber }
import ./spread { Landing, LandingYear, Weed }
import ./survey { Survey, Verdict }

// Picks a number that's short enough to pass on to a friend.
pub fn random_valley() -> ValleyNumber { u32(1 + Random.below(99_999)) }

// What can't be taken back, and so is asked about first.
pub type Action = survey(Place)

pub type Dialog = confirm(Action)

pub type Slot = a | b

pub fn Slot.other(self) -> Slot {
  if self == :a { :b } else { :a }
}

pub type App {
  pub readonly number: ValleyNumber,
  pub readonly inquiry: Inquiry,
  // How many different valleys still fit the surveys.
  pub readonly open_histories: Size,
  pub readonly cursor: Place = Place { column: grid.width / 2, row: grid.height / 2 },
  // The season that the map shows.
  pub readonly when: When = calendar.today,
  pub readonly is_playing: Bool = false,
  // The player has two guesses, A and B. The map shows `guess`, which is the one that `slot` names.
  pub readonly guess: Landing? = none,
  pub readonly other_guess: Landing? = none,
  pub readonly slot: Slot = :a,
  // Whether the map shows where the two differ today.
  pub readonly is_comparing: Bool = false,
  // The year of the guess, or of the next one if there's none yet.
  pub readonly landing_year: LandingYear = 2020,
  // A message for the player, which lasts until her next key.
  pub notice: Text = "",
  pub dialog: Dialog? = none,
}

pub fn App.new(number: ValleyNumber) -> App {
  dealt = puzzle.deal(number)
  App { number, inquiry: dealt, open_histories: count_histories(dealt) }
}

fn count_histories(inquiry: Inquiry) -> Size {
  deduction.fitting(deduction.all_outcomes(inquiry.valley), inquiry.surveys).size
}

pub fn App.move_cursor(edit self, direction: Direction) {
  if @cursor.moved(direction, 1) is some(next) { @cursor = next }
}

// The guess's weed at the end of a season.
pub fn App.weed_at(self, when: When) -> Weed {
  spread.weed_at(@inquiry.valley, @guess else return spread.no_weed, when)
}

pub fn App.other_weed_today(self) -> Weed {
  spread.weed_today(@inquiry.valley, @other_guess else return spread.no_weed)
}

pub fn App.title(self, slot: Slot) -> Text { "Guess {slot.name.upper_ascii()}" }

// How the guess measures up to a survey, as far as it has been run.
pub fn App.verdict(self, found: Survey) -> Verdict? {
  if @guess is none { return none }
  found.judge_so_far(@weed_at(@when), @weed_at(calendar.today), @when)
}

pub fn App.go_to(edit self, when: When) {
  @when = when
  @is_playing = false
  @is_comparing = false
}

pub fn App.step_forward(edit self) { @go_to(@when.next() else @when) }
pub fn App.step_back(edit self) { @go_to(@when.previous() else @when) }

// Playing from today starts again at the landing.
pub fn App.toggle_play(edit self) {
  if @when == calendar.today { @go_to(@guess?.when() else calendar.start) }
  @is_playing = not @is_playing
}

pub fn App.play_one_season(edit self) {
  @step_forward()
  @is_playing = @when != calendar.today
}

pub fn App.land_at(edit self, place: Place) {
  if @inquiry.landing_refusal(place) is some(refusal) { return @notice.add(refusal.message) }

  landing = Landing { place, year: @landing_year }
  @guess = landing
  @go_to(landing.when())
}

// The guess keeps its place, and starts again in the new year.
pub fn App.shift_year(edit self, years: i8) {
  @landing_year = LandingYear.of(@landing_year + years) else return @notice.add(
    "The weed landed between {calendar.first_year} and {spread.last_landing_year}."
  )

  if @guess is some(landing) { @land_at(landing.place) }
}

// The season stays as it is, so that the player can flick between the two.
pub fn App.switch_guess(edit self) {
  swap(edit @guess, edit @other_guess)
  @slot = @slot.other()
  if @guess is some(landing) { @landing_year = landing.year }
}

pub fn App.toggle_comparing(edit self) {
  if @guess is none or @other_guess is none {
    return @notice.add("Comparing takes two guesses. Tab switches between A and B.")
  }

  was_comparing = @is_comparing
  @go_to(calendar.today)
  @is_comparing = not was_comparing
}

pub fn App.ask_to_survey(edit self) {
  if @inquiry.survey_refusal(@cursor) is some(refusal) { return @notice.add(refusal.message) }
  @dialog = :confirm(:survey(@cursor))
}

pub fn App.carry_out(edit self, action: Action) {
  @dialog = none
  match action {
    :survey(place) => @survey(place)
  }
}

fn App.survey(edit self, place: Place) {
  found = @inquiry.survey(place) catch refusal { return @notice.add(refusal.message) }
  remaining = count_histories(@inquiry)
  ruled_out = @open_histories - remaining
  @open_histories = remaining
  @notice = "Survey of {place.name()}: {survey.age_words(found.age)}. "
    + "That rules out {ruled_out.with_noun("history", "histories")}."
}
