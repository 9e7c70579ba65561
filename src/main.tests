// These tests run the real main on a fake terminal. Time is simulated, so waiting takes no time.
import sockets { FakeSignals }
import system { FakeEnv, FakeLog, FakeStdin, FakeStdout }
import unix { FakeTerminal }
import extra/tui

with Env = FakeEnv { vars: Map(), arguments: ["1"] },
  Log = FakeLog.new(),
  Signals = FakeSignals.new(),
  Stdin = FakeStdin { input: [], stays_open: true },
  Stdout, Console = FakeStdout.new(),
  Terminal = FakeTerminal.new()

test "q quits, and the terminal is put back" {
  // If the q were lost, the program would rightly keep running.
  run_as_written()
  Stdin.after(2s, "qy")
  expect main() == 0 and Terminal.mode is :normal
  expect Stdout.out.contains("Ashore")
}

test "Ctrl-C isn't a success" {
  run_as_written()
  Stdin.after(1s, "\x03")
  expect main() == 130
}

test "the terminal is put back after SIGTERM" {
  run_as_written()  // If the signal were lost, the program would rightly keep running.
  Signals.after(1s, :term)
  _ = main()
  expect Terminal.mode is :normal and Signals.exit_signal == :term
}

test "it says so if there's no terminal" {
  Terminal.attached = false
  expect main() == 1 and Log.lines.any(line => line.contains("can't use the terminal"))
}

test "a valley's number has to be a whole number in range" {
  Env.arguments = [each("willow", "-1", "4294967296")]
  expect main() == 2
}

test "a game that starts on a small terminal says how large it has to be" {
  run_as_written()
  Terminal.columns = 60
  Stdin.after(1s, "\x03")
  _ = main()

  (until_it_left, _) = Stdout.out.cut_bytes("\x1b[?1049l")
  var screen = tui.Pane.new(60, 24, 0)
  _ = screen.push(until_it_left)
  expect screen.frame(0).text().contains("at least 80 by 24")
}
