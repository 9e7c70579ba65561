// These tests run the real main on a fake terminal. Time is simulated, so waiting takes no time.
import sockets { FakeSignals }
import system { FakeEnv, FakeLog, FakeStdin, FakeStdout }
import unix { FakeTerminal }
import extra/tui
import ./keyboard { left, right }

with Env = FakeEnv { vars: Map(), arguments: ["1"] },
  Log = FakeLog.new(),
  Signals = FakeSignals.new(),
  Stdin = FakeStdin { input: [], stays_open: true },
  Stdout, Console = FakeStdout.new(),
  Terminal = FakeTerminal.new()

test "q quits, and the terminal is put back" {
  // If the q were lost, the program would rightly keep running.
  run_as_written()
  Stdin.after(2s, "qy")
  expect main() == 0 and Terminal.mode is :normal
  expect Stdout.out.contains("Ashore")
}

test "Ctrl-C isn't a success" {
  run_as_written()
  Stdin.after(1s, "\x03")
  expect main() == 130
}

test "the terminal is put back after SIGTERM" {
  run_as_written()  // If the signal were lost, the program would rightly keep running.
  Signals.after(1s, :term)
  _ = main()
  expect Terminal.mode is :normal and Signals.exit_signal == :term
}

test "it says so if there's no terminal" {
  Terminal.attached = false
  expect main() == 1 and Log.lines.any(line => line.contains("can't use the terminal"))
}

test "a valley's number has to be a whole number in range" {
  Env.arguments = [each("willow", "-1", "4294967296")]
  expect main() == 2
}

// Runs main with these keys and then Ctrl-C, and returns the last screen that it drew.
fn last_screen(keys: Str) -> Text {
  run_as_written()
  if not keys.is_empty() { Stdin.after(1s, keys) }
  Stdin.after(2s, "\x03")
  _ = main()

  (until_it_left, _) = Stdout.out.cut_bytes("\x1b[?1049l")
  var screen = tui.Pane.new(Terminal.columns, Terminal.rows, 0)
  _ = screen.push(until_it_left)
  screen.frame(0).text()
}

test "a game that starts on a small terminal says how large it has to be" {
  Terminal.columns = 60
  expect last_screen("").contains("at least 80 by 24")
}

test "the game opens on the help, whose keys turn its pages and close it" {
  steps: List<(Text, Text)> = [
    ("", "(1 of 3)"),
    (left, "(1 of 3)"),
    ("\r", "How the weed spreads (2 of 3)"),
    (right, "The map and the keys (3 of 3)"),
    ("\r", "Today, the last day of 2026."),
    ("? ", "(2 of 3)"),
    ("?", "Today, the last day of 2026."),
    ("?", "(1 of 3)"),
  ]

  last = each(0..steps.size)
  expect last_screen(steps[..last + 1].map(step => step.0).join("")).contains(steps[last].1)
}
