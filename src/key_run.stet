// Runs of arrow moves and of turns, and what ends each.
import ./monitor { Monitor }

pub type KeyRun =
  | idle
  // Arrow moves of the selected monitor, which are undone as one.
  | moves
  // Turns of the selected monitor. Each starts from where it stood at the `start`, so that four put
  // it back.
  | turns(start: Monitor)

// What can come in the middle of a run. `other_key` is any key but the one that turns, even one
// that does nothing. Moves outlast that, so that the step can be changed on the way.
pub table Interruption | ends_moves: Bool | ends_turns: Bool {
  other_key            | false            | true
  selection            | true             | true
  return_to_placing    | true             | true
  change_or_undo       | true             | true
}

pub fn KeyRun.interrupt(edit self, interruption: Interruption) {
  is_ended = match self {
    :idle => false
    :moves => interruption.ends_moves
    :turns(_) => interruption.ends_turns
  }

  if is_ended { self = :idle }
}
