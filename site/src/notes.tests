import random
import ./cutouts { Pose }
import ./eclipse { Course, Veer }
import ./game { Setup }
import ./grid { Cell }
import ./requests { Request }
import ./samples { hare_game, piece_at, winning_pieces }

fn play(setup: Setup, pieces: [Piece]) -> Game {
  game.replay(setup, pieces) else panic("a piece was refused")
}

test "mine is the best if it ties, and otherwise a master's piece is" {
  found = review(play(hare_game, winning_pieces)).notes
  expect found.map(note => note.missed()) == [120, 0, 1, 6, 0, 12, 8, 4]
  expect found[4].best.piece == piece_at(:ribbon, 10, 16)
  expect found[5].best.piece == piece_at(:comb, 5, 18, turns: 1)
}

test "a cutout scores its cells in the final light, and none under the moon or off the sun" {
  hare = review(play(hare_game, samples.spilling_pieces))
  expect hare.notes.map(note => note.scored) == [0, 23, 20, 19, 16, 13, 7, -13]
  expect hare.total_missed() == 255 and hare.total_scored() == 85

  teapot = review(play(samples.teapot_tie, samples.teapot_pieces))
  expect teapot.notes.map(note => note.scored) == [25, 18, 18, 2, 3, 3, 2, 0]
  expect teapot.total_missed() == 175 and teapot.total_scored() == 71
}

// Alone on the sun, the Bowl would score 21, the Crescent 14 and the Key 15.
test "a cell that two cutouts cover counts for the first, so the total is the final score" {
  found = review(play(hare_game, winning_pieces))
  expect found.notes.map(note => note.scored) == [0, 23, 20, 20, 16, 13, 12, 7]
  expect found.total_scored() == 111
}

fn step_of_biggest(misses: [Quarters]) -> Step? {
  mine = Pick { piece: Piece { cutout: :egg }, gain: -3 }
  found = List.filled_by(misses.size, step => {
    Note { step, mine, best: Pick { ..mine, gain: misses[step] - 3 }, scored: 0 }
  })

  biggest_miss(found)?.step
}

expect step_of_biggest([0, 5, 2, 5]) == 1 and step_of_biggest([0, 0, 1]) == 2
expect step_of_biggest([0, 0]) is none and step_of_biggest([]) is none

// What covering each cell is expected to add, in quarters, from the veers and with no forecast.
fn plain_worths(played: Game, rounds_played: Int) -> Map<Cell, Int> {
  var worths = Map.of(grid.cells, cell => (cell, 0))
  for early in Veer.all {
    for late in Veer.all {
      course = Course {
        from: played.course.from,
        early: if rounds_played >= 3 { played.course.early } else { early },
        late: if rounds_played >= 6 { played.course.late } else { late },
      }

      for cell in course.light(8) {
        worths[cell] += if played.setup.request.silhouette().has(cell) { 1 } else { -1 }
      }
    }
  }

  worths
}

fn plain_expected(pieces: [Piece], worths: Map<Cell, Int>) -> Int {
  Set.of(pieces.flat_map(piece => piece.cells())).keys().sum(cell => worths[cell])
}

fn random_game(seed: Int) -> Game {
  var dice = random.new(seed)
  var played = Game(Setup { deal: seed, request: Request.all[seed % 3], skill: :novices })
  for _ in 0..8 {
    pack = played.draft.packs.you
    pose = Pose { turns: dice.below(4), is_flipped: dice.below(2) == 0 }
    played.play(Piece {
      cutout: pack[dice.below(pack.size)],
      pose,
      pin: grid.cells[dice.below(625)],
    })
  }

  played
}

test "gains, lucks and expected scores match a plain model, and add up to the final score" {
  set_time_limit(3m)
  played = random_game(each(1..=12))
  pieces = played.draft.pieces.you
  found = review(played)
  for step, note in found.notes {
    worths = plain_worths(played, step)
    before = plain_expected(pieces[..step], worths)
    after = plain_expected(pieces[..step + 1], worths)
    expect played.expected_score(:you, step) == before
    expect note.mine == Pick { piece: pieces[step], gain: after - before }
    expect note.best.gain == plain_expected(pieces[..step] + [note.best.piece], worths) - before
    expect luck(played, step + 1)
      == plain_expected(pieces[..step + 1], plain_worths(played, step + 1)) - after
  }

  expect found.notes.sum(note => note.mine.gain) + found.early_luck + found.late_luck
    == 4 * played.score(:you)
}

test "what each cutout scored matches a plain model, which gives each lit cell to one cutout" {
  set_time_limit(3m)
  played = random_game(each(1..=12))
  var scored = List.filled(8, 0)
  for cell in played.course.light(8) {
    first = played.draft.pieces.you.find_where(piece => piece.cells().has(cell)) else continue
    scored[first] += if played.setup.request.silhouette().has(cell) { 1 } else { -1 }
  }

  found = review(played)
  expect found.notes.map(note => note.scored) == scored
  expect found.total_scored() == played.score(:you)
}
