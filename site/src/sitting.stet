// Your real game, and the practice that you may have begun from its notes.
import ./cutouts { Piece }
import ./eclipse { Step, rounds }
import ./game { Game, Setup }
import ./wins { Win }

pub type Sitting { pub readonly real: Game, pub readonly practice: Game? = none }
  // A practice follows a finished game, and has its deal, its request, its rivals and its moon.
  claim if @practice is some(practice) {
    @real.draft.step == rounds and practice.setup == @real.setup and practice.course == @real.course
  }

pub fn Sitting.new(setup: Setup) -> Sitting {
  claim identical(result.real, Game(setup)) and result.practice is none

  Sitting { real: Game(setup) }
}

pub fn Sitting.is_practice(self) -> Bool { @practice is not none }

// The game that's being played, or whose results are showing.
pub fn Sitting.shown(self) -> read Game {
  if @practice is some(practice) { practice } else { @real }
}

// Plays a round of that game, and returns the win that it earns, if any.
pub fn Sitting.play(edit self, piece: Piece) -> Win? {
  spec before = (old self).shown().draft
  claim succeeds == (before.step < rounds and before.packs.you.has(piece.cutout))
  claim if succeeds { @shown().draft.pieces.you == before.pieces.you + [piece] }
  claim (@practice is none) == (old @practice is none)
  claim if succeeds and @practice is none { result == wins.earned_by(@real) }

  // A practice never earns a star, or changes the real game.
  claim if succeeds and @practice is not none { result is none }
  claim if @practice is not none { identical(@real, old @real) }

  if edit @practice is some(practice) {
    practice.play(piece)
    return none
  }

  @real.play(piece)
  wins.earned_by(@real)
}

// Begins a practice from a step of the finished game that's showing, which may be a practice too.
pub fn Sitting.practice_from(edit self, step: Step) {
  require @shown().draft.is_over()
  claim identical(@real, old @real)
  claim @practice is not none and identical(@shown(), (old self).shown().rewound(step))

  @practice = @shown().rewound(step)
}

pub fn Sitting.end_practice(edit self) {
  claim identical(@real, old @real) and @practice is none

  @practice = none
}

// A practice that the rules refuse is dropped, so that it can't cost you the real game.
pub fn restore(setup: Setup, pieces: [Piece], practice_pieces: List<Piece>?) -> Sitting? {
  claim (result is none) == (game.replay(setup, pieces) is none)
  claim if result is some(restored) {
    restored.real.setup == setup and restored.real.draft.pieces.you == pieces
  }

  claim if result is some(restored) { restored.real.course == Game(setup).course }
  claim if result?.practice is some(practice) { practice_pieces == practice.draft.pieces.you }

  real = try game.replay(setup, pieces)
  if practice_pieces is some(practiced) and real.draft.is_over() {
    return Sitting { real, practice: game.replay(setup, practiced) }
  }

  Sitting { real }
}
