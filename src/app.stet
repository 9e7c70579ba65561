// The state of the interface, and what the player can do to it.
part app_advice, app_notebook, app_secrecy

import ./calendar { When }
import ./deduction
import ./grid { Direction, Place }
import ./help
import ./inquiry { Inquiry, Refusal }
import ./notebook { Notebook, Entry }
import ./puzzle { ValleyNumber }
import ./scroll { Scroll }
import ./spread { Landing, LandingYear, Weed }
import ./survey { Survey, Verdict }

// Picks a number that's short enough to pass on to a friend.
pub fn random_valley() -> ValleyNumber { u32(1 + Random.below(99_999)) }

// The ways to leave a valley.
pub type Exit = new_valley | quit

// What can't be taken back, and so is asked about first.
pub type Action = survey(Place) | report(Landing) | leave(Exit)

pub type Dialog = confirm(Action) | outcome | help(help.Page) | notebook(Scroll)

pub type Slot = a | b

pub fn Slot.other(self) -> Slot {
  if self == :a { :b } else { :a }
}

// What's drawn over the ground: the guess in its season, or else one of the maps of today.
pub type Layer =
  | guess
  | comparison  // where the two guesses differ
  | tried       // how well the landings in the notebook fit
  | decision    // where a survey would tell apart the entries that fit

// Other modules can't set a field, so that each change that a key makes is a `Move`, and the proofs
// about moves cover it.
pub type App {
  pub readonly number: ValleyNumber,
  pub readonly inquiry: Inquiry,
  // The different valleys that still fit the surveys. They're too slow to find at each key.
  pub readonly open_histories: List<Weed>,
  pub readonly notebook: Notebook,
  pub readonly cursor: Place = Place { column: grid.width / 2, row: grid.height / 2 },
  // The season that the map shows.
  pub readonly when: When = calendar.today,
  pub readonly is_playing: Bool = false,
  // The player has two guesses, A and B. The map shows `guess`, which is the one that `slot` names.
  pub readonly guess: Landing? = none,
  pub readonly other_guess: Landing? = none,
  pub readonly slot: Slot = :a,
  pub readonly layer: Layer = :guess,
  // The year of the guess, or of the next one if there's none yet.
  pub readonly landing_year: LandingYear = 2020,
  // A message for the player, which lasts until her next key.
  pub readonly notice: Text = "",
  pub readonly dialog: Dialog? = none,
  // What the player has just agreed to. It's carried out as soon as the screen's code has returned.
  pub readonly agreed: Action? = none,
}
  // The histories that the title bar counts are never out of date.
  claim @open_histories == deduction.histories(@inquiry.valley, @inquiry.surveys)
  claim @notebook.valley == @inquiry.valley
  // Until the report, both guesses are always in the notebook.
  claim if @inquiry.report is none and @guess is some(landing) { @notebook.has(landing) }
  claim if @inquiry.report is none and @other_guess is some(landing) { @notebook.has(landing) }
  // The other maps only ever show today, and there's always something for a survey to decide.
  claim @layer == :guess or @when == calendar.today
  claim if @layer == :decision { @notebook.fitting(@inquiry.surveys).size >= 2 }

pub fn App.new(number: ValleyNumber) -> App { App.with_inquiry(number, puzzle.deal(number)) }

pub fn App.with_inquiry(number: ValleyNumber, inquiry: Inquiry) -> App {
  App {
    number,
    inquiry,
    open_histories: deduction.histories(inquiry.valley, inquiry.surveys),
    notebook: Notebook.new(inquiry.valley),
  }
}

// The notebook's entries that agree with every survey.
pub fn App.fitting_entries(self) -> List<Entry> { @notebook.fitting(@inquiry.surveys) }

// How many histories fit the surveys, and aren't in the notebook.
pub fn App.unfound(self) -> Size { @open_histories.size - @fitting_entries().size }

pub fn App.move_cursor(edit self, direction: Direction) {
  if @cursor.moved(direction, 1) is some(next) { @cursor = next }
}

// The guess's weed at the end of a season.
pub fn App.weed_at(self, when: When) -> Weed {
  // A guess is run by the function that runs the truth, in the same valley.
  claim if @guess is some(landing) { result == spread.weed_at(@inquiry.valley, landing, when) }

  spread.weed_at(@inquiry.valley, @guess else return spread.no_weed, when)
}

pub fn App.other_weed_today(self) -> Weed {
  claim if @other_guess is some(landing) { result == spread.weed_today(@inquiry.valley, landing) }

  spread.weed_today(@inquiry.valley, @other_guess else return spread.no_weed)
}

pub fn App.title(self, slot: Slot) -> Text {
  if @inquiry.report is none { return "Guess {slot.name.upper_ascii()}" }
  if slot == :a { "Report" } else { "Truth" }
}

// How the guess measures up to a survey, as far as it has been run.
pub fn App.verdict(self, found: Survey) -> Verdict? {
  // In any season, a verdict is the one that the guess earns today.
  claim if result is some(verdict) {
    @guess is some(landing) and verdict == found.judge(spread.weed_today(@inquiry.valley, landing))
  }

  claim if @guess is not none and @when == calendar.today { result is not none }

  if @guess is none { return none }
  found.judge_so_far(@weed_at(@when), @weed_at(calendar.today), @when)
}

pub fn App.go_to(edit self, when: When) {
  @when = when
  @is_playing = false
  @layer = :guess
}

// Goes to a survey's square, in the spring of the year that its patch took root.
pub fn App.visit_survey(edit self, index: Size) {
  found = @inquiry.surveys.get(index) else return
  @cursor = found.place
  age = found.age else return
  @go_to(When { year: calendar.this_year - age, season: :spring })
}

// Where seed could have come from to reach the cursor, in the season that the map shows.
pub fn App.seed_origins(self) -> List<Place> {
  spec ground = @inquiry.valley.land
  claim every from: Place {
    result.has(from)
      == (ground.terrain(from).can_grow
        and ground.terrain(@cursor).can_grow
        and spread.carries(@inquiry.valley, @when, from, @cursor))
  }

  if not @inquiry.valley.land.terrain(@cursor).can_grow { return [] }
  spread.origins(@inquiry.valley, @when, @cursor)
}

pub fn App.step_forward(edit self) { @go_to(@when.next() else @when) }
pub fn App.step_back(edit self) { @go_to(@when.previous() else @when) }

// Playing from today starts again at the landing.
pub fn App.toggle_play(edit self) {
  if @when == calendar.today { @go_to(@guess?.when() else calendar.start) }
  @is_playing = not @is_playing
}

pub fn App.play_one_season(edit self) {
  // No season goes by behind a box, where the player would miss it, or while she has paused.
  proved require @is_playing and @dialog is none

  @step_forward()
  @is_playing = @when != calendar.today
}

pub fn App.land_at(edit self, place: Place) {
  // Guesses are free, and until the report, any bank or meadow will take one.
  claim identical(@inquiry, old @inquiry)
  claim if @inquiry.report is none and @inquiry.valley.land.terrain(place).is_floodplain {
    @guess == some(Landing { place, year: old @landing_year })
  } else {
    @guess == old @guess
  }

  // The notebook gains the landing just when it's made.
  claim every landing: Landing {
    @notebook.has(landing)
      == ((old @notebook).has(landing)
        or (@inquiry.landing_refusal(place) is none
          and landing == Landing { place, year: old @landing_year }))
  }

  if @inquiry.landing_refusal(place) is some(refusal) { return @notice.add(refusal.message) }

  landing = Landing { place, year: @landing_year }
  @guess = landing
  @notebook.note(landing)
  @go_to(landing.when())
}

// The guess keeps its place, and starts again in the new year.
pub fn App.shift_year(edit self, years: i8) {
  if @inquiry.report is not none { return @notice.add(Refusal.closed.message) }

  @landing_year = LandingYear.of(@landing_year + years) else return @notice.add(
    "The weed landed between {calendar.first_year} and {spread.last_landing_year}."
  )

  if @guess is some(landing) { @land_at(landing.place) }
}

// Closes the notebook, and makes one of its entries the guess again.
pub fn App.recall(edit self, rank: Size) {
  claim identical(@inquiry, old @inquiry) and identical(@notebook, old @notebook)
  claim @other_guess == old @other_guess and @slot == old @slot
  claim if @inquiry.report is none {
    @guess is some(landing)
      and landing == @notebook.ranked(@inquiry.surveys)[rank].first()
      and @cursor == landing.place
      and @landing_year == landing.year
      and @when == calendar.today
  } else {
    @guess == old @guess
  }

  landing = @notebook.ranked(@inquiry.surveys)[rank].first()
  @dialog = none
  if @inquiry.report is not none { return @notice.add(Refusal.closed.message) }

  (@guess, @landing_year, @cursor) = (landing, landing.year, landing.place)
  @go_to(calendar.today)
}

// The season stays as it is, so that the player can flick between the two.
pub fn App.switch_guess(edit self) {
  swap(edit @guess, edit @other_guess)
  @slot = @slot.other()
  if @guess is some(landing) { @landing_year = landing.year }
}

pub fn App.toggle_comparing(edit self) {
  if @guess is none or @other_guess is none {
    return @notice.add("Comparing takes two guesses. Tab switches between A and B.")
  }

  @toggle_layer(:comparison)
}

pub fn App.toggle_tried(edit self) { @toggle_layer(:tried) }

pub fn App.toggle_decision(edit self) {
  found = @fitting_entries().size
  if found < 2 {
    return @notice.add(
      "Deciding takes two histories that fit every survey. "
        + "You've found {found} of {@open_histories.size}."
    )
  }

  @toggle_layer(:decision)
}

fn App.toggle_layer(edit self, layer: Layer) {
  proved require layer != :decision or @fitting_entries().size >= 2

  was_showing = @layer == layer
  @go_to(calendar.today)
  if not was_showing { @layer = layer }
}

pub fn App.clear_notice(edit self) { @notice.clear() }

pub fn App.show_help(edit self, page: help.Page) { @dialog = :help(page) }
pub fn App.show_notebook(edit self, scroll: Scroll) { @dialog = :notebook(scroll) }
pub fn App.close_dialog(edit self) { @dialog = none }

pub fn App.ask_to_survey(edit self) {
  // The player is offered any survey that the inquiry would allow, or else given its reason.
  claim if @inquiry.survey_refusal(old @cursor) is some(refusal) {
    @notice == old @notice + refusal.message and @dialog == old @dialog
  } else {
    @dialog == some(:confirm(:survey(old @cursor)))
  }

  // Asking changes nothing else, so it costs nothing.
  claim identical(self, App { ..old self, notice: @notice, dialog: @dialog })

  if @inquiry.survey_refusal(@cursor) is some(refusal) { return @notice.add(refusal.message) }
  @dialog = :confirm(:survey(@cursor))
}

pub fn App.ask_to_report(edit self) {
  // Nothing but an earlier report keeps the player from reporting the guess on the map.
  claim identical(@inquiry, old @inquiry)
  claim if @inquiry.report is none and old @guess is some(guess) {
    @dialog == some(:confirm(:report(guess)))
  }

  if @inquiry.report is not none { return @notice.add(Refusal.closed.message) }

  landing = @guess else return @notice.add("There's no guess to report. Enter lands one.")
  @go_to(calendar.today)
  @dialog = :confirm(:report(landing))
}

// Once the report is in, there's nothing to lose by leaving.
pub fn App.ask_to_leave(edit self, exit: Exit) {
  if @inquiry.report is none { @dialog = :confirm(:leave(exit)) } else { @agreed = :leave(exit) }
}

// Says yes to the question that's open.
pub fn App.agree(edit self) {
  if @dialog is some(:confirm(action)) { @agreed = action }
}

pub fn App.take_agreed(edit self) -> Action? { @agreed.take() }

pub fn App.carry_out(edit self, action: Action) {
  // What the player agreed to is what's surveyed or reported, and it costs her nothing else.
  spec before = (old @inquiry)
  claim if action is :survey(place) and before.survey_refusal(place) is none {
    @inquiry.surveys.last()?.place == some(place)
      and @inquiry.surveys_left() == before.surveys_left() - 1
      and @inquiry.report is none
  }

  claim if action is :report(landing) and before.landing_refusal(landing.place) is none {
    @inquiry.report?.landing == some(landing) and @inquiry.surveys == before.surveys
  }

  // Only a new valley changes the notebook, and that empties it.
  claim if action == :leave(:new_valley) {
    every landing: Landing { not @notebook.has(landing) }
  } else {
    identical(@notebook, old @notebook)
  }

  @dialog = none
  match action {
    :survey(place) => @survey(place)
    :report(landing) => @report(landing)
    :leave(:new_valley) => self = App.new(random_valley())
    :leave(:quit) => {}  // The game stays as it is, and `turn.run` ends the program.
  }
}

fn App.survey(edit self, place: Place) {
  found = @inquiry.survey(place) catch refusal { return @notice.add(refusal.message) }
  remaining = deduction.histories(@inquiry.valley, @inquiry.surveys)
  ruled_out = @open_histories.size - remaining.size
  @open_histories = remaining

  // This can't call `fitting_entries`. Like any method, that assumes App's claims, and the one
  // about the decision map may be false until this line has run.
  if @layer == :decision and @notebook.fitting(@inquiry.surveys).size < 2 { @layer = :guess }

  @notice = "Survey of {place.name()}: {survey.age_words(found.age)}. "
    + "That rules out {ruled_out.with_noun("history", "histories")}."
}

// From here on the two guesses are the report and the truth, which can be played and compared.
fn App.report(edit self, landing: Landing) {
  @inquiry.file_report(landing) catch refusal { return @notice.add(refusal.message) }

  source = @inquiry.revealed_source() else panic("the report is in")
  (@slot, @guess, @other_guess) = (:b, source, landing)
  @landing_year = source.year
  @cursor = source.place
  @go_to(source.when())
  @dialog = :outcome
}

pub fn App.watch_the_truth(edit self) {
  @dialog = none
  @is_playing = true
}
