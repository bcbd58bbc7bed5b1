// What the suns show of a finished game.
import ./eclipse { Step }
import ./notes { Note }

// A note and Shadows only are different cases, so choosing either one clears the other.
pub type Replay = at(Step) | shadows_only(Step) | before(Note)

pub fn Replay.step(self) -> Step {
  match self {
    :at(step) | :shadows_only(step) => step
    :before(note) => note.step
  }
}

pub fn Replay.note(self) -> Note? {
  if self is :before(note) { note } else { none }
}

pub fn Replay.is_shadows_only(self) -> Bool { self is :shadows_only(_) }

pub fn Replay.slide_to(edit self, step: Step) {
  self = if @is_shadows_only() { :shadows_only(step) } else { :at(step) }
}

pub fn Replay.set_shadows_only(edit self, is_on: Bool) {
  self = if is_on { :shadows_only(@step()) } else { :at(@step()) }
}
