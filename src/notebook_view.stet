// The notebook's page, which covers the whole game while it's open. It has a row for each entry.
import extra/term_ui as ui
import extra/tui { Style }
import ./app { App }
import ./layout { row_width, screen_height, screen_width, screenful }
import ./notebook { Entry }
import ./scroll { Scroll }
import ./survey { Survey }

pub fn show(edit app: App, scroll: Scroll) {
  ui.dialog(
    "notebook",
    "Notebook",
    width: :fixed(screen_width),
    height: :fixed(screen_height),
    () => {
      ui.label(heading(app), style: Style { bold: true })
      entries = app.notebook.ranked(app.inquiry.surveys)
      if entries.is_empty() { empty_page() } else { list_rows(edit app, entries, scroll) }
      if ui.is_pressed(:escape) or ui.is_pressed(:char('b')) { app.close_dialog() }
    },
  )
}

fn heading(app: App) -> Text {
  found = app.fitting_entries().size
  tried = app.notebook.landing_count().with_noun("landing", "landings")
  "Found {found} of {app.open_histories.size} that fit · {tried} tried"
}

fn empty_page() {
  ui.label("")
  ui.label("Land a guess on the map with Enter, and it's noted here.")
  ui.spacer()
  ui.label("Esc close", style: Style { bold: true })
}

fn list_rows(edit app: App, entries: [Entry], scroll: Scroll) {
  numbers = List.filled_by(app.inquiry.surveys.size, index => "{index + 1}").join("")
  ui.label("  Survey    {numbers}", style: Style { dim: true })
  for at in scroll.top..min(scroll.top + screenful, entries.size) {
    is_selected = at == scroll.selected
    line = row_line(entries[at], app.inquiry.surveys, is_selected)
    ui.label(line, style: Style { reverse: is_selected })
  }

  ui.spacer()
  ui.row(style: Style { bold: true }, () => {
    ui.label("↑ ↓ select   PgUp PgDn page   Enter use as guess   Esc close", width: :fill)
    ui.label("row {scroll.selected + 1} of {entries.size}")
  })

  if scrolled(scroll, entries.size) is some(next) { app.show_notebook(next) }
  if ui.is_pressed(:enter) { app.recall(scroll.selected) }
}

// Returns none if the key isn't one that scrolls.
fn scrolled(scroll: Scroll, count: Size) -> Scroll? {
  if ui.is_pressed(:up) or ui.is_pressed(:char('k')) { return scroll.moved(-1, count) }
  if ui.is_pressed(:down) or ui.is_pressed(:char('j')) { return scroll.moved(1, count) }
  if ui.is_pressed(:page_up) { return scroll.paged(-screenful, count) }
  if ui.is_pressed(:page_down) { return scroll.paged(screenful, count) }
  none
}

fn row_line(entry: Entry, surveys: [Survey], is_selected: Bool) -> Text {
  marks = surveys.map(found => if found.judge(entry.today.value) == :agrees { "✓" } else { "✗" })
  line = "{if is_selected { ">" } else { " " }} {entry.first().short_name().pad_end(8)}  "
    + "{marks.join("")} ({survey.count_agreeing(entry.today.value, surveys)})"

  line + other_landings(entry, row_width - line.char_count())
}

// Names as many as there's room for, and counts the rest.
fn other_landings(entry: Entry, room: Int) -> Text {
  names = entry.landings[1..].map(landing => landing.short_name())
  if names.is_empty() { return "" }

  for named in reverse 1..names.size + 1 {
    rest = if named == names.size { "" } else { " and {names.size - named} more" }
    words = "  also {names[..named].join(", ")}{rest}"
    if words.char_count() <= room { return words }
  }

  "  and {names.size} more"
}

// Until the report is in, the heading doesn't depend on the source. The rows can't, since
// `row_line` is given only the notebook's entry and the surveys.
pub proof fn the_heading_keeps_the_secret(one: App, other: App) {
  require one.looks_like(other)

  claim heading(one) == heading(other)
}
