// Draws the map. Each square is two cells wide, and can be read without its colors.
import extra/tui { Frame, Style }
import ./app { App }
import ./calendar { Age, When }
import ./grid { Direction, Place }
import ./land { Terrain }
import ./notebook { Entry }
import ./spread { Weed }
import ./survey { Survey, Verdict }
import ./valley { Route, Valley }

// The row numbers are to the left of the squares, and the column letters above them.
const margin = 3
pub const columns = margin + 2 * grid.width
pub const rows = 1 + grid.height

// What one square shows.
data Tile { left: Char, right: Char = ' ', style: Style }

// Two shades of one hue can become the same color on a terminal that has only 16.
fn colored(color: u8, background: u8) -> Style {
  Style { color: :numbered(color), background: :numbered(background) }
}

table ground_tile(terrain: Terrain) -> Tile {
  :river  => Tile { left: '~', right: '~', style: colored(75, 25) }
  :bank   => Tile { left: ':', style: colored(187, 58) }
  :meadow => Tile { left: '.', style: colored(114, 22) }
  :field  => Tile { left: ' ', style: colored(242, 236) }
  :wood   => Tile { left: '^', right: '^', style: colored(29, 233) }
}

const cursor_style = Style { color: :numbered(226), background: :numbered(16), reverse: true }

// Older patches are brighter, and all are darker than the surveys.
const patch_colors: [u8; calendar.year_count] = [53, 54, 91, 127, 128, 164, 165, 201]

// What the tiles need, worked out once for the whole map.
data Scene {
  now: Weed,
  before: Weed,
  other_today: Weed,
  origins: List<Place>,
  fitting: List<Entry>,
}

fn Scene.new(app: App) -> Scene {
  before = if app.when.previous() is some(when) { app.weed_at(when) } else { spread.no_weed }

  // Winter's origins are just the neighbors, so they aren't marked.
  origins = if app.when.season == :winter { [] } else { app.seed_origins() }
  Scene {
    now: app.weed_at(app.when),
    before,
    other_today: app.other_weed_today(),
    origins,
    fitting: app.fitting_entries(),
  }
}

pub fn draw(edit frame: Frame, app: App) {
  draw_axes(edit frame, app.cursor)
  scene = Scene.new(app)
  for place in grid.places {
    tile = tile_at(app, scene, place)
    style = if place == app.cursor { cursor_style } else { tile.style }
    frame.put(margin + 2 * place.column, 1 + place.row, "{tile.left}{tile.right}", style)
  }
}

fn draw_axes(edit frame: Frame, cursor: Place) {
  for column in 0..grid.width {
    letter = "{grid.column_letter(column)} "
    frame.put(margin + 2 * column, 0, letter, axis_style(column == cursor.column))
  }

  for row in 0..grid.height {
    frame.put(0, 1 + row, "{row + 1}".pad_start(2), axis_style(row == cursor.row))
  }
}

fn axis_style(has_cursor: Bool) -> Style {
  if has_cursor { cursor_style } else { Style { dim: true } }
}

fn tile_at(app: App, scene: Scene, place: Place) -> Tile {
  if app.inquiry.survey_at(place) is some(found) { return survey_tile(found, app.verdict(found)) }

  ground = season_tile(app.inquiry.valley, app.when, place)
  match app.layer {
    :guess => guess_tile(app, scene, place, ground)
    :comparison =>
      comparison_tile(place, scene.now.age(place), scene.other_today.age(place)) else ground
    :tried => tried_tile(app, place) else ground
    :decision => decision_tile(scene.fitting, place) else ground
  }
}

fn guess_tile(app: App, scene: Scene, place: Place, take ground: Tile) -> Tile {
  var tile = ground
  if scene.now.age(place) is some(age) {
    tile.left = age_digit(age)
    tile.style = colored(if age < 2 { 182 } else { 231 }, patch_colors[age])
    if app.when != calendar.today and scene.before.age(place) != age { tile.right = '+' }
  }

  if scene.origins.has(place) { (tile.right, tile.style) = ('*', colored(16, 229)) }
  if app.guess?.place == place { tile.right = '@' }
  tile
}

// Returns none if neither guess has a patch here.
fn comparison_tile(place: Place, age: Age?, other_age: Age?) -> Tile? {
  if age == other_age {
    return Tile { left: age_digit(try age), style: colored(248, 53) }
  }

  // Two shades keep a row of digits readable as pairs.
  shade: u8 = if (place.column + place.row) % 2 == 0 { 117 } else { 74 }
  Tile { left: age_digit(age), right: age_digit(other_age), style: colored(16, shade) }
}

// Returns none if no landing was tried here.
fn tried_tile(app: App, place: Place) -> Tile? {
  best = try app.notebook.scores_at(place, app.inquiry.surveys).map(score => score.agreeing).max()
  Tile {
    left: numeral(best),
    style: colored(16, if best == app.inquiry.surveys.size { 123 } else { 74 }),
  }
}

// Returns none if the entries all give the same answer here.
fn decision_tile(fitting: [Entry], place: Place) -> Tile? {
  count = notebook.answers(fitting, place).size
  if count < 2 { return none }
  if count < fitting.size { return Tile { left: numeral(count), style: colored(16, 74) } }
  Tile { left: numeral(count), right: '!', style: colored(16, 123) }
}

fn survey_tile(found: Survey, verdict: Verdict?) -> Tile {
  (right, style) = match verdict {
    none => ('?', colored(16, 231))
    some(:agrees) => ('✓', colored(16, 46))
    some(_) => ('✗', colored(16, 208))
  }

  Tile { left: age_digit(found.age), right, style: Style { ..style, bold: true } }
}

fn age_digit(age: Age?) -> Char { numeral(age else return '-') }

fn numeral(number: Size) -> Char {
  require number <= 9

  Char(u8(Int('0') + number))
}

// The ground, with the season's flood, mower or wind drawn over it.
fn season_tile(valley: Valley, when: When, place: Place) -> Tile {
  ground = ground_tile(valley.land.terrain(place))
  record = valley.record(when.year)
  match when.season {
    :spring if valley.is_flooded(place, when.year) => {
      Tile { ..ground, right: '~', style: colored(123, 31) }
    }
    :summer if mower_arrow(record.route, place) is some(arrow) => {
      Tile { ..ground, right: arrow, style: colored(230, 94) }
    }
    :autumn if place.row % 2 == 0 and (place.column + place.row) % 4 == 0 => {
      style = Style { ..ground.style, color: :numbered(252) }
      Tile { ..ground, right: record.wind.toward.arrow, style }
    }
    else => ground
  }
}

// Returns none if the square isn't on the route.
fn mower_arrow(route: Route, place: Place) -> Char? {
  next = route.get((try route.find(place)) + 1) else return '•'
  Direction.all.first_where(direction => place.moved(direction, 1) == next)?.arrow
    else panic("the mower moves a square at a time")
}

// Until the report is in, neither a square's characters nor its colors depend on the source.
pub proof fn tiles_keep_the_secret(one: App, other: App, place: Place) {
  require one.looks_like(other)

  claim tile_at(one, Scene.new(one), place) == tile_at(other, Scene.new(other), place)
}
