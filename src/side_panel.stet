// The tables beside the map.
import extra/term_ui as ui
import extra/tui { Run, Style }
import ./app { App }
import ./calendar { Season, When, Year }
import ./survey { Survey }
import ./valley { Flood, Route }

const heading = Style { bold: true, underline: true }

pub fn show(app: App) {
  ui.label("Year age flood  mower   wind", style: heading)
  for year in calendar.first_year..=calendar.this_year { record_row(app, year) }

  // The two lines of keys below the map are full.
  ui.label("b notebook  m map  d decide")
  ui.label("Survey  found    your guess ", style: heading)
  for index, found in app.inquiry.surveys { survey_row(app, index + 1, found) }
  for _ in 0..app.inquiry.surveys_left() { ui.label("· not used yet", style: Style { dim: true }) }
}

// The age is that of a patch that took root in this year, which ties the map's digits to the
// records.
fn record_row(app: App, year: Year) {
  record = app.inquiry.valley.record(year)
  landing_mark = if year == app.landing_year { '@' } else { ' ' }
  cells: List<(Season, Text)> = [
    (:winter, "{year}{landing_mark} {calendar.age_today(year)} "),
    (:spring, flood_text(record.flood).pad_end(6)),
    (:summer, route_text(record.route).pad_end(7)),
    (:autumn, "{record.wind.toward.letters.pad_end(2)} {record.wind.carry}"),
  ]

  ui.row(
    gap: 1,
    () => for (season, text) in cells {
      ui.label(text, style: Style { reverse: app.when == When { year, season } })
    },
  )
}

fn flood_text(flood: Flood) -> Text {
  if flood.level == :dry { "-" } else { "{flood.level.name.pad_end(4)} {flood.carry}" }
}

fn route_text(route: Route) -> Text { "{route[0].name()}→{route[route.size - 1].name()}" }

fn survey_row(app: App, number: Size, found: Survey) {
  verdict = match app.verdict(found) {
    none => Run { text: "?", style: Style { dim: true } }
    some(:agrees) => Run { text: "✓ agrees", style: Style { color: :green } }
    some(wrong) => Run { text: "✗ {wrong.words}", style: Style { color: :red } }
  }

  finding = Run {
    text: "{number} {found.place.name().pad_end(5)} {survey.age_words(found.age).pad_end(9)}",
    style: Style { bold: found.place == app.cursor },
  }

  ui.styled_text([finding, verdict], wraps: false)
}
