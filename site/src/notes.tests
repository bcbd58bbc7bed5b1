import random
import ./cutouts { Pose }
import ./eclipse { Course, Veer }
import ./game { Setup }
import ./grid { Cell }
import ./requests { Request }
import ./steps { hare_game, piece_at, winning_pieces }

fn play(setup: Setup, pieces: [Piece]) -> Game {
  game.replay(setup, pieces) else panic("a piece was refused")
}

test "mine is the best if it ties, and otherwise a master's piece is" {
  found = review(play(hare_game, winning_pieces)).notes
  expect found.map(note => note.missed()) == [120, 0, 1, 6, 0, 12, 8, 4]
  expect found[4].best.piece == piece_at(:ribbon, 10, 16)
  expect found[5].best.piece == piece_at(:comb, 5, 18, turns: 1)
}

fn step_of_biggest(misses: [Quarters]) -> Step? {
  mine = Pick { piece: Piece { cutout: :egg }, gain: -3 }
  found = List.filled_by(misses.size, step => {
    Note { step, mine, best: Pick { ..mine, gain: misses[step] - 3 } }
  })

  biggest_miss(found)?.step
}

expect step_of_biggest([0, 5, 2, 5]) == 1 and step_of_biggest([0, 0, 1]) == 2
expect step_of_biggest([0, 0]) is none and step_of_biggest([]) is none

// What covering each cell is expected to add, in quarters, from the veers and with no forecast.
fn plain_worths(played: Game, rounds_played: Int) -> Map<Cell, Int> {
  var worths = Map.of(grid.cells, cell => (cell, 0))
  for early in Veer.all {
    for late in Veer.all {
      course = Course {
        from: played.course.from,
        early: if rounds_played >= 3 { played.course.early } else { early },
        late: if rounds_played >= 6 { played.course.late } else { late },
      }

      for cell in course.light(8) {
        worths[cell] += if played.setup.request.silhouette().has(cell) { 1 } else { -1 }
      }
    }
  }

  worths
}

fn plain_expected(pieces: [Piece], worths: Map<Cell, Int>) -> Int {
  Set.of(pieces.flat_map(piece => piece.cells())).keys().sum(cell => worths[cell])
}

fn random_game(seed: Int) -> Game {
  var dice = random.new(seed)
  var played = Game(Setup { deal: seed, request: Request.all[seed % 3], skill: :novices })
  for _ in 0..8 {
    pack = played.draft.packs.you
    pose = Pose { turns: dice.below(4), is_flipped: dice.below(2) == 0 }
    played.play(Piece {
      cutout: pack[dice.below(pack.size)],
      pose,
      pin: grid.cells[dice.below(625)],
    })
  }

  played
}

test "gains, lucks and expected scores match a plain model, and add up to the final score" {
  set_time_limit(3m)
  played = random_game(each(1..=12))
  pieces = played.draft.pieces.you
  found = review(played)
  for step, note in found.notes {
    worths = plain_worths(played, step)
    before = plain_expected(pieces[..step], worths)
    after = plain_expected(pieces[..step + 1], worths)
    expect played.expected_score(:you, step) == before
    expect note.mine == Pick { piece: pieces[step], gain: after - before }
    expect note.best.gain == plain_expected(pieces[..step] + [note.best.piece], worths) - before
    expect luck(played, step + 1)
      == plain_expected(pieces[..step + 1], plain_worths(played, step + 1)) - after
  }

  expect found.notes.sum(note => note.mine.gain) + found.early_luck + found.late_luck
    == 4 * played.score(:you)
}
