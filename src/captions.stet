// The lines of text below the map.
import ./app { App }
import ./calendar
import ./spread
import ./valley { Flood }

pub fn cursor_line(app: App) -> Text {
  "{app.cursor.name()} {app.inquiry.valley.land.terrain(app.cursor).name}"
}

pub fn guess_line(app: App) -> Text {
  landing = app.guess else return "No guess yet. Enter lands one in {app.landing_year}."
  patches = app.weed_at(app.when).patch_count().with_noun("patch", "patches")
  "Guess: {landing.place.name()} in {landing.year}, {patches}"
}

// Says what happened in the season that the map shows.
pub fn season_line(app: App) -> Text {
  year = app.when.year
  record = app.inquiry.valley.record(year)
  match app.when.season {
    :spring => "Spring {year}: {flood_story(record.flood)}"
    :summer => "Summer {year}: the mower drops seed {spread.mower_carry} further along its route."
    :autumn => "Autumn {year}: the wind blows seed {record.wind.carry} {record.wind.toward.name}."
    :winter if app.when == calendar.today => "Today, the last day of {year}."
    :winter if app.guess is some(landing) and landing.year == year => {
      "Winter {year}: the weed comes ashore at {landing.place.name()}. Space steps on, and p plays."
    }
    :winter => "Winter {year}: roots creep one square north, south, east and west."
  }
}

fn flood_story(flood: Flood) -> Text {
  match flood.level {
    :dry => "there's no flood."
    :low => "a low flood carries seed {flood.carry} east along the banks."
    :high => "a high flood carries seed {flood.carry} east and strips the banks."
  }
}
