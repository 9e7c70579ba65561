// The lines of text below the map.
import ./app { App }
import ./calendar
import ./spread
import ./valley { Flood }

pub fn cursor_line(app: App) -> Text {
  "{app.cursor.name()} {app.inquiry.valley.land.terrain(app.cursor).name}"
}

// Says what happened in the season that the map shows.
pub fn season_line(app: App) -> Text {
  year = app.when.year
  record = app.inquiry.valley.record(year)
  match app.when.season {
    :spring => "Spring {year}: {flood_story(record.flood)}"
    :summer => "Summer {year}: the mower drops seed {spread.mower_carry} further along its route."
    :autumn => "Autumn {year}: the wind blows seed {record.wind.carry} {record.wind.toward.name}."
    :winter if app.when == calendar.today => "Today, the last day of {year}."
    :winter => "Winter {year}: roots creep one square north, south, east and west."
  }
}

fn flood_story(flood: Flood) -> Text {
  match flood.level {
    :dry => "there's no flood."
    :low => "a low flood carries seed {flood.carry} east along the banks."
    :high => "a high flood carries seed {flood.carry} east and strips the banks."
  }
}
