// Draws the map. Each square is two cells wide, and can be read without its colors.
import extra/tui { Frame, Style }
import ./app { App }
import ./grid { Place }
import ./land { Terrain }

// The row numbers are to the left of the squares, and the column letters above them.
const margin = 3
pub const columns = margin + 2 * grid.width
pub const rows = 1 + grid.height

// What one square shows.
data Tile { left: Char, right: Char = ' ', style: Style }

fn colored(color: u8, background: u8) -> Style {
  Style { color: :numbered(color), background: :numbered(background) }
}

table ground_tile(terrain: Terrain) -> Tile {
  :river  => Tile { left: '~', right: '~', style: colored(75, 25) }
  :bank   => Tile { left: ':', style: colored(144, 58) }
  :meadow => Tile { left: '.', style: colored(71, 22) }
  :field  => Tile { left: ' ', style: colored(242, 236) }
  :wood   => Tile { left: '^', right: '^', style: colored(29, 233) }
}

const cursor_style = Style { color: :numbered(226), background: :numbered(16), reverse: true }

pub fn draw(edit frame: Frame, app: App) {
  draw_axes(edit frame, app.cursor)
  for place in grid.places {
    tile = tile_at(app, place)
    style = if place == app.cursor { cursor_style } else { tile.style }
    frame.put(margin + 2 * place.column, 1 + place.row, "{tile.left}{tile.right}", style)
  }
}

fn draw_axes(edit frame: Frame, cursor: Place) {
  for column in 0..grid.width {
    letter = "{grid.column_letter(column)} "
    frame.put(margin + 2 * column, 0, letter, axis_style(column == cursor.column))
  }

  for row in 0..grid.height {
    frame.put(0, 1 + row, "{row + 1}".pad_start(2), axis_style(row == cursor.row))
  }
}

fn axis_style(has_cursor: Bool) -> Style {
  if has_cursor { cursor_style } else { Style { dim: true } }
}

fn tile_at(app: App, place: Place) -> Tile { ground_tile(app.land.terrain(place)) }
