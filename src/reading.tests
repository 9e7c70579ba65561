// Reads each part of the game off the text of a screen of 80 by 24.
import ./fixtures { square }
import ./grid

// Where each part should be, in cells from the top left. These numbers don't come from the code
// that draws it, so the tests notice if a part moves.
pub table Area | left: Size | top: Size | width: Size | height: Size {
  squares      | 3          | 2         | 48          | 16
  below_map    | 0          | 18        | 51          | 3
  records      | 52         | 1         | 28          | 9
  surveys      | 52         | 11        | 28          | 10
  survey_marks | 69         | 12        | 1           | 9
  notebook     | 2          | 1         | 76          | 22
}

// The area's lines, without the spaces at their ends.
pub fn lines_in(screen: Str, area: Area) -> List<Text> {
  right = area.left + area.width
  screen.lines()[area.top..area.top + area.height].map(line => {
    cells = line.pad_end(right).char_list()
    "{cells[area.left..right].map(cell => "{cell}").join("").trim_end()}"
  })
}

// The same, with one space between words.
pub fn words_in(screen: Str, area: Area) -> List<Text> {
  lines_in(screen, area).map(line => line.words().list().join(" "))
}

// The two characters that the map shows for each square, in reading order.
pub fn tiles(screen: Str) -> List<Text> {
  lines_in(screen, :squares).flat_map(line => {
    cells = line.pad_end(Area.squares.width).char_list()
    cells.chunks(2).map(pair => "{pair[0]}{pair[1]}")
  })
}

pub fn tile(screen: Str, name: Str) -> Text { tiles(screen)[square(name).index()] }

// The text of the screen with its borders and line breaks taken out, for reading a dialog.
pub fn dialog_text(screen: Str) -> Text {
  screen.lines().filter_map(line => line.split_text("│").get(1)?.trim()).join(" ")
}

// Each square that shows anything but its ground or a survey, as in "N8 6".
pub fn marks(screen: Str) -> List<Text> {
  shown = tiles(screen)
  grid.places.filter_map(place => {
    is_ground = ["~~", ": ", ". ", "  ", "^^"].has(shown[place.index()])
    if is_ground or shown[place.index()].char_list()[1] is '✓' | '✗' | '?' { return none }
    "{place.name()} {shown[place.index()].trim()}"
  })
}

// How many squares have each mark, as in "134×2 17×3!".
pub fn tally(screen: Str) -> Text {
  var counts = Map<Text, Int>()
  for mark in marks(screen) { counts.increment("{mark.words().list()[1]}") }
  counts.keys().sorted().map(mark => "{counts[mark]}×{mark}").join(" ")
}
