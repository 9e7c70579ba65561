// The state of the interface, and what the player can do to it.
import random
import ./grid { Direction, Place }
import ./land { Land }

// The same number always gives the same valley.
pub type ValleyNumber = u32

// Picks a number that's short enough to pass on to a friend.
pub fn random_valley() -> ValleyNumber { u32(1 + Random.below(99_999)) }

pub type App {
  pub readonly number: ValleyNumber,
  pub readonly land: Land,
  pub readonly cursor: Place = Place { column: grid.width / 2, row: grid.height / 2 },
}

pub fn App.new(number: ValleyNumber) -> App {
  var rng = random.new(number)
  App { number, land: land.generate(edit rng) }
}

pub fn App.move_cursor(edit self, direction: Direction) {
  if @cursor.moved(direction, 1) is some(next) { @cursor = next }
}
