// The layout of the screen, and what each key does.
import extra/term_ui as ui
import extra/tui { Style }
import ./app { App }
import ./grid { Direction }
import ./map_view

const screen_columns = 80
const screen_rows = 24

const cursor_keys: List<(tui.Key, Char, Direction)> = [
  (:left, 'h', :west),
  (:down, 'j', :south),
  (:up, 'k', :north),
  (:right, 'l', :east),
]

pub fn show(edit app: App) {
  ui.with_size((columns, rows) => {
    if columns < screen_columns or rows < screen_rows {
      ui.text("Make the terminal at least {screen_columns} by {screen_rows} to see the valley.")
    } else {
      draw_game(app)
    }
  })

  handle_keys(edit app)
}

fn draw_game(app: App) {
  ui.column(width: :fixed(screen_columns), height: :fixed(screen_rows), () => {
    ui.label(" Where the Weed Came Ashore · valley {app.number}", style: Style { reverse: true })
    ui.canvas(width: :fixed(map_view.columns), height: :fixed(map_view.rows), (edit frame) => {
      map_view.draw(edit frame, app)
    })

    ui.label("{app.cursor.name()} {app.land.terrain(app.cursor).name}")
    ui.spacer()
    ui.label("arrows move  q quit")
  })
}

fn handle_keys(edit app: App) {
  for (arrow, letter, direction) in cursor_keys {
    if ui.is_pressed(arrow) or ui.is_pressed(:char(letter)) { app.move_cursor(direction) }
  }

  if ui.is_pressed(:char('q')) { ui.quit() }
}
