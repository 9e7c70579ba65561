// The squares of the map. Columns run from west to east, and rows from north to south.

pub const width = 24
pub const height = 16
pub const area = width * height

pub type Column = Int where 0 <= it < width
pub type Row = Int where 0 <= it < height

pub data Place { column: Column, row: Row }

pub table Direction | east_by: Int | south_by: Int | letters: Str | arrow: Char {
  north             | 0            | -1            | "N"          | '↑'
  northeast         | 1            | -1            | "NE"         | '↗'
  east              | 1            | 0             | "E"          | '→'
  southeast         | 1            | 1             | "SE"         | '↘'
  south             | 0            | 1             | "S"          | '↓'
  southwest         | -1           | 1             | "SW"         | '↙'
  west              | -1           | 0             | "W"          | '←'
  northwest         | -1           | -1            | "NW"         | '↖'
}

// A direction's name, letters and arrow all say which way it really goes.
claim every direction: Direction {
  (direction.south_by == -1) == (direction is :northwest | :north | :northeast)
    and (direction.south_by == 1) == (direction is :southwest | :south | :southeast)
    and (direction.east_by == -1) == (direction is :northwest | :west | :southwest)
    and (direction.east_by == 1) == (direction is :northeast | :east | :southeast)
}

claim every direction: Direction {
  direction.letters
    == ["N", "", "S"][direction.south_by + 1] + ["W", "", "E"][direction.east_by + 1]
}

claim every direction: Direction {
  direction.arrow
    == [['↖', '↑', '↗'], ['←', ' ', '→'], ['↙', '↓', '↘']][direction.south_by + 1][direction.east_by
      + 1]
}

// Returns none if that's off the map.
pub fn place_at(column: Int, row: Int) -> Place? {
  Place { column: try Column.of(column), row: try Row.of(row) }
}

// Every square, in reading order.
pub const places: List<Place> = List.filled_by(area, index => place_with_index(index))

pub proof fn no_square_is_left_out() {
  claim every place: Place { places.has(place) }

  prove every place: Place { places[place.index()] == place }
}

pub fn place_with_index(index: Size) -> Place {
  require index < area

  claim result.index() == index
  claim every place: Place {
    if place.index() == index { place == result }
  }

  Place { column: index % width, row: index / width }
}

// The square's position in `places`.
pub fn Place.index(self) -> Size { @row * width + @column }

// Whether `to` lies this many squares away in this direction.
pub spec fn lies(from: Place, direction: Direction, squares: Int, to: Place) -> Bool {
  to.column - from.column == direction.east_by * squares
    and to.row - from.row == direction.south_by * squares
}

// Returns none if that's off the map.
pub fn Place.moved(self, direction: Direction, squares: u8) -> Place? {
  claim every to: Place { (result == some(to)) == lies(self, direction, squares, to) }

  place_at(@column + direction.east_by * squares, @row + direction.south_by * squares)
}

pub fn column_letter(column: Column) -> Char { Char(u8(Int('A') + column)) }

// The name that the player sees, such as C12.
pub fn Place.name(self) -> Text { "{column_letter(@column)}{@row + 1}" }

test "squares are named by column and row, and listed in reading order" {
  expect places[0].name() == "A1" and places[area - 1].name() == "X16"
  for index, place in places { expect place.index() == index }
}

test "a move off the map leads nowhere" {
  corner = Place { column: 0, row: 0 }
  expect corner.moved(:southeast, 3) == Place { column: 3, row: 3 }
  expect corner.moved(:north, 1) is none and corner.moved(:east, 24) is none
}
