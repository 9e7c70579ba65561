// The boxes that open over the map.
import extra/term_ui as ui
import extra/tui { Style }
import ./app { Action, App }

pub fn show(edit app: App) {
  dialog = app.dialog else return
  match dialog {
    :confirm(action) => confirm(edit app, action)
  }
}

// Only y agrees, so that a key that's held or pressed twice can't spend anything.
fn confirm(edit app: App, action: Action) {
  (title, detail) = question(app, action)
  ui.dialog("confirm", title, gap: 1, () => {
    ui.text(detail)
    ui.label("y yes   n no", style: Style { bold: true })
    if ui.is_pressed(:char('y')) { app.carry_out(action) }
    if ui.is_pressed(:char('n')) or ui.is_pressed(:escape) { app.dialog = none }
  })
}

fn question(app: App, action: Action) -> (Text, Text) {
  match action {
    :survey(place) => (
      "Survey {place.name()}?",
      "You have {app.inquiry.surveys_left().with_noun("survey", "surveys")} left.",
    )
  }
}
