// One pass of the game: the screen and its keys, and then whatever the player agreed to. That's
// carried out here so that the screen's code has no way to spend a survey on a copy of the game.
import extra/term_ui as ui
import ./app { App }
import ./view

pub fn run(edit app: App) {
  view.show(edit app)
  action = app.take_agreed() else return
  app.carry_out(action)
  if action == :leave(:quit) { ui.quit() }
}
