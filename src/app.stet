// The state of the interface, and what the player can do to it.
import ./calendar { When }
import ./grid { Direction, Place }
import ./inquiry { Inquiry }
import ./puzzle { ValleyNumber }

// Picks a number that's short enough to pass on to a friend.
pub fn random_valley() -> ValleyNumber { u32(1 + Random.below(99_999)) }

pub type App {
  pub readonly number: ValleyNumber,
  pub readonly inquiry: Inquiry,
  pub readonly cursor: Place = Place { column: grid.width / 2, row: grid.height / 2 },
  // The season that the map shows.
  pub readonly when: When = calendar.today,
}

pub fn App.new(number: ValleyNumber) -> App { App { number, inquiry: puzzle.deal(number) } }

pub fn App.move_cursor(edit self, direction: Direction) {
  if @cursor.moved(direction, 1) is some(next) { @cursor = next }
}

pub fn App.go_to(edit self, when: When) { @when = when }

pub fn App.step_forward(edit self) { @go_to(@when.next() else @when) }
pub fn App.step_back(edit self) { @go_to(@when.previous() else @when) }
