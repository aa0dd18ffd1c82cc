// A value that several cores use one after another, in numbered turns.
import tasks

pub port type Baton<T: Owned> { value: T?, turn: Int, patience: Size, passed: tasks.Notify }

// Another core failed while this one was waiting for its turn.
pub data Canceled {}

// A core asks `patience` times whether its turn has come, before it goes to sleep.
pub fn new<T: Owned>(take value: T, patience: Size) -> Baton<T> uses tasks {
  Baton { value, turn: 0, patience, passed: tasks.Notify.new() }
}

// Waits until turns 0 to `turn - 1` are over, and then calls `use`. If that fails, no later turn
// comes.
pub fn in_turn<T: Owned, R: Owned, E>(
  baton: port Baton<T>,
  turn: Int,
  use: fn(edit T) -> R fails E,
) -> R fails Canceled | E uses tasks {
  (patience, passed) = baton.how_to_wait()
  for _ in 0..patience {
    if baton.is_turn(turn) { break }
  }

  if not passed.wait_until(() => baton.is_turn(turn)) { fail Canceled {} }

  var value = baton.pick_up()
  result = use(edit value)
  baton.pass(value)
  result
}

// Takes the value, between turns or after the last.
pub fn Baton.pick_up(edit self) -> T { @value.take() else panic("one turn is taken at a time") }

internal fn Baton.is_turn(self, turn: Int) -> Bool { @turn == turn }

internal fn Baton.how_to_wait(self) -> (Size, tasks.Notify) { (@patience, @passed) }

internal fn Baton.pass(edit self, take value: T) uses tasks {
  @value = value
  @turn += 1
  @passed.wake_all()
}
