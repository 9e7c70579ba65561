// The notebook's page, which covers the whole game while it's open.
import extra/term_ui as ui
import extra/tui { Style }
import ./app { App }
import ./layout { row_width, screen_height, screen_width, screenful }
import ./notebook { Row }
import ./scroll { Scroll }
import ./survey { Survey }

pub fn show(edit app: App, place: Scroll) {
  ui.dialog(
    "notebook",
    "Notebook",
    width: :fixed(screen_width),
    height: :fixed(screen_height),
    () => {
      ui.label(heading(app), style: Style { bold: true })
      rows = app.notebook.ranked(app.inquiry.surveys)
      if rows.is_empty() { empty_page() } else { list_rows(edit app, rows, place) }
      if ui.is_pressed(:escape) or ui.is_pressed(:char('b')) { app.close_dialog() }
    },
  )
}

fn heading(app: App) -> Text {
  found = app.fitting_rows().size
  tried = app.notebook.landing_count().with_noun("landing", "landings")
  "Found {found} of {app.open_histories.size} that fit · {tried} tried"
}

fn empty_page() {
  ui.label("")
  ui.label("Land a guess on the map with Enter, and it's noted here.")
  ui.spacer()
  ui.label("Esc close", style: Style { bold: true })
}

fn list_rows(edit app: App, rows: [Row], place: Scroll) {
  numbers = List.filled_by(app.inquiry.surveys.size, index => "{index + 1}").join("")
  ui.label("  Survey    {numbers}", style: Style { dim: true })
  for at in place.top..min(place.top + screenful, rows.size) {
    is_selected = at == place.selected
    line = row_line(rows[at], app.inquiry.surveys, is_selected)
    ui.label(line, style: Style { reverse: is_selected })
  }

  ui.spacer()
  ui.row(style: Style { bold: true }, () => {
    ui.label("↑ ↓ select   PgUp PgDn page   Enter use as guess   Esc close", width: :fill)
    ui.label("row {place.selected + 1} of {rows.size}")
  })

  if scrolled(place, rows.size) is some(next) { app.show_notebook(next) }
  if ui.is_pressed(:enter) { app.recall(place.selected) }
}

// Returns none if the key isn't one that scrolls.
fn scrolled(place: Scroll, count: Size) -> Scroll? {
  if ui.is_pressed(:up) or ui.is_pressed(:char('k')) { return place.moved(-1, count) }
  if ui.is_pressed(:down) or ui.is_pressed(:char('j')) { return place.moved(1, count) }
  if ui.is_pressed(:page_up) { return place.paged(-screenful, count) }
  if ui.is_pressed(:page_down) { return place.paged(screenful, count) }
  none
}

fn row_line(row: Row, surveys: [Survey], is_selected: Bool) -> Text {
  marks = surveys.map(found => if found.judge(row.today.value) == :agrees { "✓" } else { "✗" })
  line = "{if is_selected { ">" } else { " " }} {row.first().short_name().pad_end(8)}  "
    + "{marks.join("")} ({survey.count_agreeing(row.today.value, surveys)})"

  line + other_landings(row, row_width - line.char_count())
}

// Names as many as there's room for, and counts the rest.
fn other_landings(row: Row, room: Int) -> Text {
  names = row.landings[1..].map(landing => landing.short_name())
  if names.is_empty() { return "" }

  for named in reverse 1..names.size + 1 {
    rest = if named == names.size { "" } else { " and {names.size - named} more" }
    words = "  also {names[..named].join(", ")}{rest}"
    if words.char_count() <= room { return words }
  }

  "  and {names.size} more"
}

// Until the report is in, the heading doesn't depend on the source. The rows can't, since
// `row_line` is given only the notebook's row and the surveys.
pub proof fn the_heading_keeps_the_secret(one: App, other: App) {
  require one.looks_like(other)

  claim heading(one) == heading(other)
}
