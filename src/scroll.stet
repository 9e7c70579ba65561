// Where the player is in a list that may be longer than the screen. term_ui's own list pages by
// less than a screenful.
import ./layout { screenful }

pub data Scroll { selected: Size = 0, top: Size = 0 }

// Moves the selection, which stops at the ends, and scrolls just enough to keep it in view.
pub fn Scroll.moved(self, rows: i8, count: Size) -> Scroll {
  require count > 0

  claim result.selected < count and result.top <= result.selected < result.top + screenful

  selected = (@selected + rows).clamp(0, count - 1)
  Scroll { selected, top: @top.clamp(selected - screenful + 1, selected) }
}

// Moves the view along with the selection.
pub fn Scroll.paged(self, rows: i8, count: Size) -> Scroll {
  require count > 0

  top = (@top + rows).clamp(0, max(count - screenful, 0))
  Scroll { selected: @selected, top }.moved(rows, count)
}
