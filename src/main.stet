// ashore [VALLEY]
//
// Runs the game on the terminal until the player quits.
import cli
import io
import screen_io { ScreenIo }
import terminal
import extra/term_ui as ui
import ./app { App }
import ./puzzle { ValleyNumber }
import ./turn
import ./view

// The claims of `view.show` cover the whole screen, since nothing else draws on it.
claim never uses ui.View except [view.show, ui.run, ui.quit]

// Where the Weed Came Ashore: work out where and when an invasive plant reached the valley.
data Options {
  valley: ValleyNumber?,  // the number of the valley to play, or else a random one
}

Options is cli.Cli { valley as "VALLEY" }

// How long the program has to finish after a signal such as SIGTERM.
const time_to_stop = 5s

// The game has no Alt keys, so Esc and a quick second key are two keys.
const ui_options = ui.Options { uses_mouse: false, uses_alt: false }

// Takes over the terminal, runs the view until it ends, and then puts the terminal back.
fn run_on_screen(edit app: App) -> ui.Ending {
  (ending, received) = terminal.full_screen(time_to_stop, screen => with ScreenIo = screen.io() {
    ui.run(edit app, ui_options, (edit draft, edit provider) => with ui.View = edit provider {
      turn.run(edit draft)
    })
  })

  // If a signal stopped the program, it exits by that signal once main has returned.
  if received is some(signal) { Signals.exit_with_signal(signal) }
  ending
}

fn main() -> u8 {
  options = cli.read<Options>("ashore") catch e { return cli.report(e) }
  var game = App.new(options.valley else app.random_valley())
  game.show_help(:briefing)
  ending = run_on_screen(edit game) catch e {
    return io.report(1, "ashore: can't use the terminal: {e}")
  }

  match ending {
    :quit => 0
    :interrupted => 130  // as a shell reports Ctrl-C
  }
}
