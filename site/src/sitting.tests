import ./draft { Puppeteer }
import ./samples { hare_game, losing_pieces, piece_at, winning_pieces }

fn real_game(pieces: [Piece]) -> Sitting {
  restore(hare_game, pieces, none) else panic("a piece was refused")
}

fn scores(played: Game) -> List<Int> { Puppeteer.all.map(who => played.score(who)) }

test "the same last piece earns a win in the real game, and none in a practice" {
  var won = real_game(winning_pieces[..7])
  expect won.play(winning_pieces[7]) == Win { request: :hare, skill: :novices }

  var lost = real_game(losing_pieces)
  lost.practice_from(7)
  expect lost.play(winning_pieces[7]) is none
  expect lost.shown() == won.real and scores(lost.real) == [94, 103, 101]
}

test "rivals answer a practice's picks, and a practice of it keeps the first real game" {
  var sitting = real_game(winning_pieces)
  sitting.practice_from(5)
  for piece in samples.better_ending { _ = sitting.play(piece) }
  expect scores(sitting.shown()) == [117, 102, 101]
  sitting.practice_from(7)
  expect sitting.shown().score(:you) == 112
  expect restore(hare_game, winning_pieces, sitting.shown().draft.pieces.you) == sitting
  sitting.end_practice()
  expect sitting == real_game(winning_pieces)
}

test "a practice with no pieces yet is restored as a practice" {
  expect restore(hare_game, winning_pieces, some([]))?.practice == Game(hare_game)
}

test "a saved practice is dropped if it breaks a rule, or if the real game isn't over" {
  expect restore(hare_game, winning_pieces, some([piece_at(:egg, 9, 9)]))
    == real_game(winning_pieces)
  expect restore(hare_game, winning_pieces[..7], winning_pieces) == real_game(winning_pieces[..7])
}
