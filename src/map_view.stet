// Draws the map. Each square is two cells wide, and can be read without its colors.
import extra/tui { Frame, Style }
import ./app { App }
import ./calendar { When }
import ./grid { Direction, Place }
import ./land { Terrain }
import ./valley { Route, Valley }

// The row numbers are to the left of the squares, and the column letters above them.
const margin = 3
pub const columns = margin + 2 * grid.width
pub const rows = 1 + grid.height

// What one square shows.
data Tile { left: Char, right: Char = ' ', style: Style }

fn colored(color: u8, background: u8) -> Style {
  Style { color: :numbered(color), background: :numbered(background) }
}

table ground_tile(terrain: Terrain) -> Tile {
  :river  => Tile { left: '~', right: '~', style: colored(75, 25) }
  :bank   => Tile { left: ':', style: colored(144, 58) }
  :meadow => Tile { left: '.', style: colored(71, 22) }
  :field  => Tile { left: ' ', style: colored(242, 236) }
  :wood   => Tile { left: '^', right: '^', style: colored(29, 233) }
}

const cursor_style = Style { color: :numbered(226), background: :numbered(16), reverse: true }

pub fn draw(edit frame: Frame, app: App) {
  draw_axes(edit frame, app.cursor)
  for place in grid.places {
    tile = tile_at(app, place)
    style = if place == app.cursor { cursor_style } else { tile.style }
    frame.put(margin + 2 * place.column, 1 + place.row, "{tile.left}{tile.right}", style)
  }
}

fn draw_axes(edit frame: Frame, cursor: Place) {
  for column in 0..grid.width {
    letter = "{grid.column_letter(column)} "
    frame.put(margin + 2 * column, 0, letter, axis_style(column == cursor.column))
  }

  for row in 0..grid.height {
    frame.put(0, 1 + row, "{row + 1}".pad_start(2), axis_style(row == cursor.row))
  }
}

fn axis_style(has_cursor: Bool) -> Style {
  if has_cursor { cursor_style } else { Style { dim: true } }
}

fn tile_at(app: App, place: Place) -> Tile { season_tile(app.inquiry.valley, app.when, place) }

// The ground, with the season's flood, mower or wind drawn over it.
fn season_tile(valley: Valley, when: When, place: Place) -> Tile {
  ground = ground_tile(valley.land.terrain(place))
  record = valley.record(when.year)
  match when.season {
    :spring if valley.is_flooded(place, when.year) => {
      Tile { ..ground, right: '~', style: colored(123, 31) }
    }
    :summer if mower_arrow(record.route, place) is some(arrow) => {
      Tile { ..ground, right: arrow, style: colored(230, 94) }
    }
    :autumn if place.row % 2 == 0 and (place.column + place.row) % 4 == 0 => {
      style = Style { ..ground.style, color: :numbered(252) }
      Tile { ..ground, right: record.wind.toward.arrow, style }
    }
    else => ground
  }
}

// Returns none if the square isn't on the route.
fn mower_arrow(route: Route, place: Place) -> Char? {
  next = route.get((try route.find(place)) + 1) else return '•'
  Direction.all.first_where(direction => place.moved(direction, 1) == next)?.arrow
}
