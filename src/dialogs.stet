// The boxes that open over the map.
import extra/term_ui as ui
import extra/tui { Style }
import ./app { Action, App }
import ./deduction
import ./grid { Place }
import ./help
import ./inquiry { Inquiry }
import ./layout { screen_height, screen_width }
import ./notebook_view
import ./spread { Landing, weed_today }
import ./survey

pub fn show(edit app: App) {
  dialog = app.dialog else return
  match dialog {
    :confirm(action) => confirm(edit app, action)
    :outcome => outcome(edit app)
    :help(page) => help_page(edit app, page)
    :notebook(scroll) => notebook_view.show(edit app, scroll)
  }
}

fn help_page(edit app: App, page: help.Page) {
  title = "{help.title(page)} ({Int(page) + 1} of {help.Page.all.size})"
  ui.dialog("help", title, width: :fixed(screen_width), height: :fixed(screen_height), () => {
    ui.label("")
    ui.text(help.text(page))
    ui.spacer()
    ui.label("Space next   ← back   Esc play", style: Style { bold: true })
    if ui.is_pressed(:char(' ')) or ui.is_pressed(:enter) or ui.is_pressed(:right) {
      if page.next() is some(next) { app.show_help(next) } else { app.close_dialog() }
    }

    if ui.is_pressed(:left) { app.show_help(page.previous() else page) }
    if ui.is_pressed(:escape) or ui.is_pressed(:char('?')) { app.close_dialog() }
    if ui.is_pressed(:char('q')) { app.ask_to_leave(:quit) }
  })
}

// Only y agrees, so that a key that's held or pressed twice can't spend anything.
fn confirm(edit app: App, action: Action) {
  (title, detail) = question(app, action)
  ui.dialog("confirm", title, gap: 1, () => {
    ui.text(detail)
    ui.label("y yes   n no", style: Style { bold: true })
    if ui.is_pressed(:char('y')) { app.agree() }
    if ui.is_pressed(:char('n')) or ui.is_pressed(:escape) { app.close_dialog() }
  })
}

fn question(app: App, action: Action) -> (Text, Text) {
  match action {
    :survey(place) => (
      "Survey {place.name()}?",
      "You have {app.inquiry.surveys_left().with_noun("survey", "surveys")} left. "
        + survey_advice(app, place),
    )
    :report(landing) => ("Report {landing.name()}?", report_advice(app, landing))
    :leave(:new_valley) => ("Start a new valley?", "This search will be lost.")
    :leave(:quit) => ("Quit?", "This search will be lost.")
  }
}

// This gives every number that's possible. Picking the true one would hint at what the survey will
// find, and the player could then back out for free.
fn survey_advice(app: App, place: Place) -> Text {
  open = app.open_histories
  if open.size == 1 {
    return "Only one history fits, so there's nothing left to rule out."
  }

  counts = deduction.ruled_out_counts(open, place)
  how_many = if counts == [0] { "none" } else { counts.map(count => "{count}").join(" or ") }
  "It will rule out {how_many} of the {open.size} histories that fit."
}

// This goes only by the surveys, so it tells the player nothing that she couldn't have known.
fn report_advice(app: App, landing: Landing) -> Text {
  advice = if not survey.fits(weed_today(app.inquiry.valley, landing), app.inquiry.surveys) {
    "This guess disagrees with a survey, so it can't be right."
  } else if app.open_histories.size > 1 {
    "It fits every survey, but it's one of {app.open_histories.size} histories that do."
  } else {
    "It's the only history that fits every survey."
  }

  "You get one report. {advice}"
}

fn outcome(edit app: App) {
  (title, story) = outcome_words(app.inquiry)
  ui.dialog("outcome", title, gap: 1, () => {
    ui.text(story)
    ui.label("Enter watch what really happened", style: Style { bold: true })
    if ui.is_pressed(:enter) or ui.is_pressed(:escape) { app.watch_the_truth() }
    if ui.is_pressed(:char('n')) { app.ask_to_leave(:new_valley) }
    if ui.is_pressed(:char('q')) { app.ask_to_leave(:quit) }
  })
}

fn outcome_words(inquiry: Inquiry) -> (Text, Text) {
  report = inquiry.report else panic("the report is in")
  source = inquiry.revealed_source() else panic("the report is in")
  truth = "The weed came ashore at {source.name()}."
  if not report.is_win {
    reported = weed_today(inquiry.valley, report.landing)
    wrong = reported.count_differences(weed_today(inquiry.valley, source))
    is_right_place = report.landing.place == source.place
    return (
      if is_right_place {
        "The right place, but the wrong year"
      } else {
        "The team digs in the wrong place"
      },
      "{truth} Your report, {report.landing.name()}, gets {wrong.with_noun("square", "squares")} "
        + "of the valley wrong.",
    )
  }

  verdict = if report.landing == source {
    "Your report matches the valley, patch for patch."
  } else {
    "A flood washed away the difference: your report, {report.landing.name()}, matches the valley "
      + "just as well."
  }

  used = (inquiry.surveys.size - inquiry.opening_count).with_noun("survey", "surveys")
  ("You found the source", "{truth} {verdict} You used {used}.")
}

// Asking to report, and then backing out, can't be used to test a guess against the truth.
pub proof fn questions_keep_the_secret(one: App, other: App, action: Action) {
  require one.looks_like(other)

  claim question(one, action) == question(other, action)
}
