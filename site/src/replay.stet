// What the suns show of a finished game.
import ./eclipse { Step }
import ./notes { Note }

pub type Replay = at(Step) | before(Note)

pub fn Replay.step(self) -> Step {
  match self {
    :at(step) => step
    :before(note) => note.step
  }
}

pub fn Replay.note(self) -> Note? {
  if self is :before(note) { note } else { none }
}
