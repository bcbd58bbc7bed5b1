// Where a game's points came from: what each pick gained, missed and scored, and the moon's luck.
import ./cutouts { Piece }
import ./eclipse { Step, early_veer_step, late_veer_step, rounds }
import ./game { Game }
import ./grid
import ./outlook { Outlook, Quarters, average, expected_quarters, gain_is_in_points, total_points }
import ./rivals
import ./scoring

pub data Pick { piece: Piece, gain: Quarters }

// `step` is the one just before the pick, so it's 0 for round 1. `scored` is what your piece came
// to in the final light, in whole points.
pub data Note { step: Step, mine: Pick, best: Pick, scored: Int }

// How much more the best piece was expected to gain than yours.
pub fn Note.missed(self) -> Quarters { @best.gain - @mine.gain }

pub data Review { notes: List<Note>, early_luck: Quarters, late_luck: Quarters }

pub fn Review.total_missed(self) -> Quarters { @notes.sum(note => note.missed()) }

pub fn Review.total_scored(self) -> Int { @notes.sum(note => note.scored) }

pub fn review(finished: Game) -> Review {
  require finished.draft.is_over()
  spec final_score = final_points(finished, rounds)
  claim result.notes.size == rounds
  claim every step, note in result.notes { note == note_at(finished, step) }
  claim result.early_luck == luck(finished, early_veer_step)
  claim result.late_luck == luck(finished, late_veer_step)

  // Every point of the final score is accounted for.
  claim result.notes.sum(note => note.mine.gain) + result.early_luck + result.late_luck
    == 4 * final_score

  // Scored comes from the final light alone, and counts no cell twice.
  claim every step, note in result.notes { note.scored == scored_in(finished, step) }
  claim result.total_scored() == final_score

  proof expectation_goes_from_nothing_to_the_score(finished)
  prove every round in 1..=rounds {
    round == early_veer_step
      or round == late_veer_step
      or expectation(finished, round, round) == expectation(finished, round, round - 1)
  } by {
    only_veers_bring_luck(finished, round)
  }

  found = Review {
    notes: List.filled_by(rounds, step => note_at(finished, step)),
    early_luck: luck(finished, early_veer_step),
    late_luck: luck(finished, late_veer_step),
  }

  proof total_is_the_final_score(finished, found)
  found
}

fn note_at(played: Game, step: Step) -> Note {
  require step < played.draft.step
  claim result == judge(played.rewound(step), played.draft.pieces.you[step])
  claim result.mine.gain == expectation(played, step + 1, step) - expectation(played, step, step)
  claim result.scored == scored_in(played, step)

  judge(played.rewound(step), played.draft.pieces.you[step])
}

fn judge(before: Game, piece: Piece) -> Note {
  spec endings = before.course.endings(before.draft.step).size
  claim result.step == before.draft.step and result.mine.piece == piece
  claim result.scored == scoring.new_points(
    piece,
    before.draft.pieces.you,
    before.setup.request.silhouette(),
    before.course.light(rounds),
  )
  claim endings is 1 | 2 | 4
  claim result.mine.gain * endings == 4 * total_gain(before, piece)
  claim result.best.gain * endings == 4 * total_gain(before, result.best.piece)

  // The best could have been pinned, and nothing that could have been beats it.
  claim result.best.piece == piece or before.draft.packs.you.has(result.best.piece.cutout)
  claim every other: Piece {
    if before.draft.packs.you.has(other.cutout) {
      total_gain(before, other) <= total_gain(before, result.best.piece)
    }
  }

  // You're never shown another piece unless it's really better than yours.
  claim result.best == result.mine or result.missed() > 0

  outlook = before.outlook(:you)
  prove every other: Piece { outlook.gain(other) == total_gain(before, other) } by {
    gain_is_in_points(outlook, before.draft.pieces.you, other)
  }

  mine = weigh(piece, outlook)
  masters = weigh(rivals.choose(before.draft.packs.you, outlook, :masters), outlook)
  Note {
    step: before.draft.step,
    mine,
    best: if masters.gain > mine.gain { masters } else { mine },
    scored: scoring.scored_by(
      piece,
      before.draft.pieces.you,
      before.setup.request.silhouette(),
      before.course.light(rounds),
    ),
  }
}

fn weigh(piece: Piece, outlook: Outlook) -> Pick {
  Pick { piece, gain: average(outlook.gain(piece), outlook.endings.size) }
}

// How the moon's move after a round changed the expected score of your pieces, with that round's.
fn luck(played: Game, round: Step) -> Quarters {
  require 1 <= round <= played.draft.step
  claim result == expectation(played, round, round) - expectation(played, round, round - 1)

  pieces = played.draft.pieces.you[..round]
  request = played.setup.request.silhouette()
  expected_quarters(pieces, request, played.course.endings(round))
    - expected_quarters(pieces, request, played.course.endings(round - 1))
}

// Returns none if nothing was missed.
pub fn biggest_miss(notes: [Note]) -> Note? {
  claim (result is none) == every note in notes { note.missed() <= 0 }
  claim if result is some(biggest) {
    every note in notes { note.missed() <= biggest.missed() }
      and notes.first_where(note => note.missed() == biggest.missed()) == biggest
  }

  most = try notes.map(note => note.missed()).max()
  if most > 0 { notes.first_where(note => note.missed() == most) } else { none }
}

// Nothing below runs. The spec functions give the claims their words, and the lemmas prove them.

// What a piece would add to your final score, summed over the endings that are still possible.
spec fn total_gain(before: Game, piece: Piece) -> Int {
  request = before.setup.request.silhouette()
  endings = before.course.endings(before.draft.step)
  total_points(before.draft.pieces.you + [piece], request, endings)
    - total_points(before.draft.pieces.you, request, endings)
}

// What the piece that you pinned at a step scores in the final light, over your earlier ones.
spec fn scored_in(played: Game, step: Step) -> Int {
  opaque

  pieces = played.draft.pieces.you
  scoring.new_points(
    pieces[step],
    pieces[..step],
    played.setup.request.silhouette(),
    played.course.light(rounds),
  )
}

// What your first few pieces score in the final light.
spec fn final_points(played: Game, pinned: Step) -> Int {
  opaque

  scoring.points(
    played.draft.pieces.you[..pinned],
    played.setup.request.silhouette(),
    played.course.light(rounds),
  )
}

// The expected score of your first few pieces, by the forecast at a step.
spec fn expectation(played: Game, pinned: Step, step: Step) -> Int {
  opaque

  endings = played.course.endings(step)
  4 * total_points(played.draft.pieces.you[..pinned], played.setup.request.silhouette(), endings)
    / endings.size
}

// Paper that ends under the moon or off the sun makes no difference. If two games' cutouts differ
// only there, or not at all, each round scored the same in both.
pub proof fn only_lit_paper_is_scored(one: Game, other: Game, step: Step) {
  require one.draft.is_over() and other.draft.is_over() and step < rounds
  require one.setup.request == other.setup.request and one.course == other.course
  require every round in 0..=step {
    every cell in grid.sun {
      (any past in 0..=rounds { one.course.moon(past).hides(cell) })
        or one.draft.pieces.you[round].cells().has(cell)
          == other.draft.pieces.you[round].cells().has(cell)
    }
  }

  claim scored_in(one, step) == scored_in(other, step)

  (yours, theirs) = (one.draft.pieces.you, other.draft.pieces.you)
  light = one.course.light(rounds)
  prove every round in 0..=step {
    every cell in light {
      yours[round].cells().has(cell) == theirs[round].cells().has(cell)
    }
  }

  prove every cell in light {
    scoring.covers(yours[..step], cell) == scoring.covers(theirs[..step], cell)
  }

  prove every cell in light {
    scoring.is_new(cell, yours[step], yours[..step])
      == scoring.is_new(cell, theirs[step], theirs[..step])
  }
}

proof fn total_is_the_final_score(finished: Game, found: Review) {
  require finished.draft.is_over() and found.notes.size == rounds
  require every step, note in found.notes { note.scored == scored_in(finished, step) }
  claim found.notes.sum(note => note.scored) == final_points(finished, rounds)

  prove every step in 0..rounds {
    scored_in(finished, step) == final_points(finished, step + 1) - final_points(finished, step)
  } by {
    scored_adds_up(finished, step)
  }

  prove final_points(finished, 0) == 0
}

proof fn scored_adds_up(played: Game, step: Step) {
  require step < played.draft.step
  claim scored_in(played, step) == final_points(played, step + 1) - final_points(played, step)

  pieces = played.draft.pieces.you
  scoring.new_points_add_up(
    pieces[step],
    pieces[..step],
    played.setup.request.silhouette(),
    played.course.light(rounds),
  )
}

proof fn only_veers_bring_luck(played: Game, round: Step) {
  require 1 <= round <= played.draft.step
  claim round == early_veer_step
    or round == late_veer_step
    or expectation(played, round, round) == expectation(played, round, round - 1)

  if round != early_veer_step and round != late_veer_step {
    eclipse.only_veers_change_endings(played.course, round)
  }
}

proof fn expectation_goes_from_nothing_to_the_score(finished: Game) {
  require finished.draft.is_over()
  claim expectation(finished, 0, 0) == 0
  claim expectation(finished, rounds, rounds) == 4 * final_points(finished, rounds)

  eclipse.one_ending_is_left(finished.course)
}
