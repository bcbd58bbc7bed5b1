// No damage to a saved practice loses the real game.
import json
import ./samples { hare_game, losing_pieces, winning_pieces }
import ./saving { SavedGame, read_save }

const sound_save = SavedGame {
  setup: hare_game,
  pieces: losing_pieces,
  practice_pieces: winning_pieces,
}

// The members that the page writes for the real game, and then for the practice, with no braces.
fn members() -> (Text, Text) {
  whole = json.encode(sound_save)
  start = whole.find_bytes(`"practice_pieces"`) else panic("the practice wasn't written")
  (whole[1..start - 1], whole[start..whole.size - 1])
}

fn expect_real_game(text: Str) {
  saved = read_save(text) else panic("the real game was lost from {text}")
  expect saved.setup == hare_game and saved.pieces == losing_pieces
}

test "a sound save is read with its practice" {
  expect read_save(json.encode(sound_save)) == sound_save
}

test "the real game is read, whatever value the practice has" (damage: json.Sample) {
  (real, _) = members()
  practice = `"practice_pieces":` + damage.tree().json()
  expect_real_game("\{{real},{practice}}")
  expect_real_game("\{{practice},{real}}")
}

test "the real game is read, whatever text follows it" (damage: Text) {
  (real, _) = members()
  expect_real_game("\{{real},{damage}")
  expect_real_game("\{{real},\"practice_pieces\":{damage}}")
}

test "the real game is read, wherever the practice is cut short or has a wrong character" {
  (real, practice) = members()
  for at in 0..practice.size {
    expect_real_game("\{{real},{practice[..at]}")
    for wrong in ["", "9", "\"", "]", "["] {
      expect_real_game("\{{real},{practice[..at]}{wrong}{practice[at + 1..]}}")
    }
  }
}

test "a real game that's cut short or misspelled is never read as one with fewer pins" {
  (real, practice) = members()
  for at in 0..real.size { expect read_save("\{{real[..at]}") is none }
  expect read_save("\{{practice},{real.replace("key", "dragon")}}") is none
}
