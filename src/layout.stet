// The size of the game on the terminal, and the sizes that follow from it.

pub const screen_width = 80
pub const screen_height = 24

// The notebook's page fills the screen. It has a border all round, and a space inside each side.
const border = 1
const padding = 1
pub const row_width = screen_width - 2 * (border + padding)

// The heading and the surveys' numbers are above its rows, and the keys are below them.
const lines_above_rows = 2
const lines_below_rows = 1

// How many of the notebook's rows fit on the screen.
pub const screenful = screen_height - 2 * border - lines_above_rows - lines_below_rows
