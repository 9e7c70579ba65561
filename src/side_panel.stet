// The tables beside the map.
import extra/term_ui as ui
import extra/tui { Run, Style }
import ./app { App }
import ./calendar { Season, When, Year }
import ./valley { Flood, Route }

const heading = Style { bold: true, underline: true }

pub fn show(app: App) {
  ui.label("Year age flood  mower   wind", style: heading)
  for year in calendar.first_year..=calendar.this_year { record_row(app, year) }
}

// The age is that of a patch that took root in this year, which ties the map's digits to the
// records.
fn record_row(app: App, year: Year) {
  record = app.inquiry.valley.record(year)
  landing_mark = if year == app.landing_year { '@' } else { ' ' }
  cells: List<(Season, Text)> = [
    (:winter, "{year}{landing_mark} {calendar.age_today(year)} "),
    (:spring, flood_text(record.flood).pad_end(6)),
    (:summer, route_text(record.route).pad_end(7)),
    (:autumn, "{record.wind.toward.letters.pad_end(2)} {record.wind.carry}"),
  ]

  ui.row(
    gap: 1,
    () => for (season, text) in cells {
      ui.label(text, style: Style { reverse: app.when == When { year, season } })
    },
  )
}

fn flood_text(flood: Flood) -> Text {
  if flood.level == :dry { "-" } else { "{flood.level.name.pad_end(4)} {flood.carry}" }
}

fn route_text(route: Route) -> Text { "{route[0].name()}→{route[route.size - 1].name()}" }
