// Types into the built program, PROGRAM, on a terminal of its own, and checks what it draws.
import exec
import net
import settings
import tasks
import extra/tui

// Plays the program's output on `screen`, which is a terminal emulator, until that shows `text`.
fn wait_for(terminal: net.Conn, edit screen: tui.Pane, text: Str) {
  while not screen.frame(0).text().contains(text) {
    output = tasks.limit_waits(10s, () => terminal.next()) catch _ { none }
    _ = screen.push(output else panic("it didn't show {text}, but {screen.frame(0).text()}"))
  }
}

// Types each move's keys, waits until the screen has its text, and at the end expects q to quit.
// Returns how long each move took.
fn play(valley: u32, moves: [(Text, Text)]) -> List<Duration> {
  program = settings.program("PROGRAM") else panic("PROGRAM isn't set")
  options = exec.Start {
    input: :terminal,
    output: :terminal,
    rows: 24,
    columns: 80,
    input_permit: exec.any_input(),
  }

  :started(child) = exec.start("{program} {valley}", options) else panic("it didn't start")
  terminal = Exec.stream(child, :input) else panic("it has no terminal")
  var screen = tui.Pane.new(80, 24, 0), times = List<Duration>()
  for (keys, text) in moves {
    start = Clock.monotonic()
    terminal.add(keys.bytes)
    wait_for(terminal, edit screen, text)
    times.push(Clock.monotonic() - start)
  }

  terminal.add("q".bytes)

  // Read to the end, since it can't end while the terminal's buffer is full.
  while tasks.limit_waits(10s, () => terminal.next()) is not none {}
  if not exec.wait_for_end(child) is :exited(0) { panic("it didn't end cleanly") }
  times
}

// Valley 1's first survey is of S6, and its weed landed at T7 in 2020.
fn play_to_a_win() {
  _ = play(1, [
    ("", "A purple weed"),
    ("   ", "4 histories fit"),
    ("1lj\r", "the weed comes ashore at T7"),
    ("p", "fits 6 of 6"),
    ("lksy", "Survey of U6: 4 years."),
    ("ry", "You found the source"),
  ])
}

// Tries every square of valley 29 in every year, a few keys at a time so that no wait is long, and
// then times single keys.
fn fill_the_notebook() {
  var moves: List<(Text, Text)> = [("", "A purple weed"), ("   [" + "k".repeat(8), "M1 ")]
  for row in 1..=16 {
    moves.push(("h".repeat(23), "\nA{row} "))
    for column in "CEGIKMOQSUWX".chars { moves.push(("\r]]]l\r[[[l", "\n{column}{row} ")) }
    moves.push(("j", "\nX{min(row + 1, 16)} "))
  }

  timed: List<(Text, Text)> = [
    ("b", "Found 3 of 3 that fit · 576 landings tried"),
    ("j", "row 2 of 518"),
    ("\x1b[6~", "row 21 of 518"),
    ("\r", "Today"),
    ("m", "Each square you've tried"),
    ("1", "Spring"),
    ("m", "Each square you've tried"),
    ("d", "0 histories are yet to be found"),
    ("d", "Today"),
    ("j", "\nE14 "),
    ("s", "It will rule out"),
    ("n", "b notebook"),
    ("r", "You get one report."),
    ("y", "The weed came ashore at E10"),
  ]

  times = play(29, moves + timed)[moves.size..].sorted()
  Console.print("with a full notebook, keys took {times}")

  // The middle time is used, so that one stall of a busy machine doesn't count.
  if times[times.size / 2] > 100ms { panic("keys are slow with a full notebook") }
}

// Asks about a survey of E4 in valley 38 again and again, and backs out each time.
fn ask_and_back_out() {
  var moves: List<(Text, Text)> = [("", "A purple weed"), ("   kkkkk" + "h".repeat(8), "\nE4 ")]
  var questions = List<Size>()
  for _ in 0..9 {
    questions.push(moves.size)
    moves.push(("s", "You have 3 surveys left. It will rule out 3"))
    moves.push(("n", "b notebook"))  // The question covers these words.
  }

  moves.push(("\rry", "The weed came ashore"))
  all_times = play(38, moves)
  times = questions.map(at => all_times[at]).sorted()
  Console.print("the question about a survey took {times}")
  if times[times.size / 2] > 100ms { panic("the question about a survey is slow to open") }
}

fn main() {
  play_to_a_win()
  ask_and_back_out()
  fill_the_notebook()
}
