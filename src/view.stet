// The layout of the screen, and what each key does.
import extra/term_ui as ui
import extra/tui { Style }
import ./app { App }
import ./calendar
import ./captions
import ./dialogs
import ./grid { Direction }
import ./inquiry { Inquiry }
import ./layout { screen_height, screen_width }
import ./map_view
import ./scroll { Scroll }
import ./side_panel

pub const time_per_season = 150ms

const cursor_keys: List<(tui.Key, Char, Direction)> = [
  (:left, 'h', :west),
  (:down, 'j', :south),
  (:up, 'k', :north),
  (:right, 'l', :east),
]

pub fn show(edit app: App) {
  // No part of the screen can try out a survey or a report on a copy of the game, by any route.
  claim never uses Inquiry.survey
  claim never uses Inquiry.file_report

  // Nor can it make an inquiry of its own, to compare with the real one.
  claim never uses Inquiry.new

  ui.with_size((columns, rows) => {
    if columns < screen_width or rows < screen_height {
      // The game waits, so that no key can spend anything unseen.
      ui.text("Make the terminal at least {screen_width} by {screen_height} to see the valley.")
      ui.text("Ctrl-C quits.")
    } else {
      // Dialogs open in the middle of the terminal, so the game sits there too.
      show_game(edit app, ((columns - screen_width) / 2, (rows - screen_height) / 2))
    }
  })
}

fn show_game(edit app: App, padding: (Size, Size)) {
  ui.column(padding: padding, () => draw_game(app))
  handle_keys(edit app)
  dialogs.show(edit app)
  is_running = app.is_playing and app.dialog is none
  if is_running and ui.every("play", time_per_season) { app.play_one_season() }
}

fn draw_game(app: App) {
  ui.column(width: :fixed(screen_width), height: :fixed(screen_height), () => {
    title_bar(app)
    ui.row(height: :fill, gap: 1, () => {
      ui.column(width: :fixed(map_view.columns), () => map_with_captions(app))
      ui.column(width: :fill, () => side_panel.show(app))
    })

    status_line(app)
    ui.label("arrows move  Enter land  [ ] year  , . season  p play  t today  1-9 to a survey")
    ui.label(
      "Tab {captions.other_guess_hint(app)}  c compare  s survey  r report  n new  ? help  q quit"
    )
  })
}

fn title_bar(app: App) {
  ui.row(style: Style { reverse: true }, () => {
    ui.label("Where the Weed Came Ashore · valley {app.number}", width: :fill)
    ui.label(captions.progress_line(app))
  })
}

fn map_with_captions(app: App) {
  ui.canvas(height: :fixed(map_view.rows), (edit frame) => map_view.draw(edit frame, app))
  for line in captions.map_lines(app) { ui.label(line) }
}

fn status_line(app: App) {
  if not app.notice.is_empty() {
    return ui.label(app.notice, style: Style { color: :yellow, bold: true })
  }

  ui.label(captions.layer_line(app), style: Style { bold: true })
}

fn handle_keys(edit app: App) {
  ui.intercept_keys(_ => {
    app.clear_notice()
    false
  })

  for (arrow, letter, direction) in cursor_keys {
    if ui.is_pressed(arrow) or ui.is_pressed(:char(letter)) { app.move_cursor(direction) }
  }

  for index, digit in "123456789".char_list() {
    if ui.is_pressed(:char(digit)) { app.visit_survey(index) }
  }

  if ui.is_pressed(:enter) { app.land_at(app.cursor) }
  if ui.is_pressed(:char('[')) { app.shift_year(-1) }
  if ui.is_pressed(:char(']')) { app.shift_year(1) }
  if ui.is_pressed(:char('p')) { app.toggle_play() }
  if ui.is_pressed(:char('.')) or ui.is_pressed(:char(' ')) { app.step_forward() }
  if ui.is_pressed(:char(',')) { app.step_back() }
  if ui.is_pressed(:char('t')) { app.go_to(calendar.today) }
  if ui.is_pressed(:tab) { app.switch_guess() }
  if ui.is_pressed(:char('c')) { app.toggle_comparing() }
  if ui.is_pressed(:char('b')) { app.show_notebook(Scroll {}) }
  if ui.is_pressed(:char('m')) { app.toggle_tried() }
  if ui.is_pressed(:char('d')) { app.toggle_decision() }
  if ui.is_pressed(:char('s')) { app.ask_to_survey() }
  if ui.is_pressed(:char('r')) { app.ask_to_report() }
  if ui.is_pressed(:char('?')) { app.show_help(:briefing) }
  if ui.is_pressed(:char('n')) { app.ask_to_leave(:new_valley) }
  if ui.is_pressed(:char('q')) { app.ask_to_leave(:quit) }
}
