// Where a game's points came from: what each pick gained and missed, and the moon's luck.
import ./cutouts { Piece }
import ./eclipse { Step, early_veer_step, late_veer_step, rounds }
import ./game { Game }
import ./outlook { Outlook, Quarters, average, expected_points, total_points }
import ./rivals

pub data Pick { piece: Piece, gain: Quarters }

// `step` is the one just before the pick, so it's 0 for round 1.
pub data Note { step: Step, mine: Pick, best: Pick }

pub fn Note.missed(self) -> Quarters { @best.gain - @mine.gain }

pub fn of(played: Game) -> List<Note> {
  claim result.size == played.draft.step
  claim every step, note in result {
    note == judge(played.rewound(step), played.draft.pieces.you[step])
  }

  List.filled_by(
    played.draft.step,
    step => judge(played.rewound(step), played.draft.pieces.you[step]),
  )
}

fn judge(before: Game, piece: Piece) -> Note {
  spec endings = before.course.endings(before.draft.step).size
  claim result.step == before.draft.step and result.mine.piece == piece
  claim result.mine.gain * endings == 4 * total_gain(before, piece)
  claim result.best.gain * endings == 4 * total_gain(before, result.best.piece)

  // The best could have been pinned, and nothing that could have been beats it.
  claim result.best.piece == piece or before.draft.packs.you.has(result.best.piece.cutout)
  claim every other: Piece {
    if before.draft.packs.you.has(other.cutout) {
      total_gain(before, other) <= total_gain(before, result.best.piece)
    }
  }

  // You're never shown another piece unless it's really better than yours.
  claim result.best == result.mine or result.missed() > 0

  outlook = before.outlook(:you)
  mine = weigh(piece, outlook)
  masters = weigh(rivals.choose(before.draft.packs.you, outlook, :masters), outlook)
  Note {
    step: before.draft.step,
    mine,
    best: if masters.gain > mine.gain { masters } else { mine },
  }
}

fn weigh(piece: Piece, outlook: Outlook) -> Pick {
  Pick { piece, gain: average(outlook.gain(piece), outlook.endings.size) }
}

// What a piece would add to your final score, summed over the endings that are still possible.
spec fn total_gain(before: Game, piece: Piece) -> Int {
  request = before.setup.request.silhouette()
  endings = before.course.endings(before.draft.step)
  total_points(before.draft.pieces.you + [piece], request, endings)
    - total_points(before.draft.pieces.you, request, endings)
}

// Returns none if nothing was missed.
pub fn biggest_miss(notes: [Note]) -> Note? {
  claim (result is none) == every note in notes { note.missed() <= 0 }
  claim if result is some(biggest) {
    every note in notes { note.missed() <= biggest.missed() }
      and notes.first_where(note => note.missed() == biggest.missed()) == biggest
  }

  most = try notes.map(note => note.missed()).max()
  if most > 0 { notes.first_where(note => note.missed() == most) } else { none }
}

// How the moon's move after a round changed the expected score of your pieces, with that round's.
pub fn luck(played: Game, round: Step) -> Quarters {
  require 1 <= round <= played.draft.step

  pieces = played.draft.pieces.you[..round]
  request = played.setup.request.silhouette()
  expected_points(pieces, request, played.course.endings(round))
    - expected_points(pieces, request, played.course.endings(round - 1))
}
