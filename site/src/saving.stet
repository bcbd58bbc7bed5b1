// What this tab keeps through a reload: its game and practice, or else its last setup.
import json { Json }
import storage
import ./cutouts { Piece }
import ./game { Setup }
import ./sitting { Sitting }

// Only your own moves are saved. They're played again through the rules, so no save can break one.
//
// The fields are written in this order, and `read_before_practice` relies on it: `setup` has to
// come before `pieces`, which has to be the first list.
pub data SavedGame {
  setup: Setup? = none,
  pieces: List<Piece> = [],
  practice_pieces: List<Piece>? = none,
  last_setup: Setup? = none,
}

pub SavedGame is Json

// The part of a save that no damage to its practice may spoil.
data RealGame { setup: Setup, pieces: List<Piece> }

RealGame is Json

pub fn read_save(text: Str) -> SavedGame? {
  if json.try_decode<SavedGame>(text) is some(whole) { return whole }
  real = try (json.try_decode<RealGame>(text) else read_before_practice(text))
  SavedGame { setup: real.setup, pieces: real.pieces }
}

// The save may not even be JSON any more, but the real game's pieces are the first list in it, and
// no piece holds a list. So the real game ends at the first `],`.
fn read_before_practice(text: Str) -> RealGame? {
  (start, _) = text.cut_text("],")
  if start == text { none } else { json.try_decode<RealGame>(start + "]}") }
}

const storage_key = "game"

// This page's save. If storage refuses a write, the slot keeps it, and no longer follows storage.
live slot = storage.slot(storage_key, SavedGame {}, from_text: read_save, area: :tab)

// What storage had when it refused this page's latest write, or none if it took that.
var stored_at_refusal: SavedGame? = none

fn read_storage() -> SavedGame {
  text = Storage.get(:tab, storage_key) else return SavedGame {}
  read_save(text) else SavedGame {}
}

fn write(saved: SavedGame) {
  @slot.set(saved)
  @stored_at_refusal = if @slot.has_failed { read_storage() } else { none }
}

pub fn save(current: Sitting) {
  write(SavedGame {
    setup: current.real.setup,
    pieces: current.real.draft.pieces.you,
    practice_pieces: current.practice?.draft.pieces.you,
  })
}

// Its setup is kept for the menu.
pub fn forget_game(setup: Setup) { write(SavedGame { last_setup: setup }) }

// Takes in what the tab's other pages have saved. A game that storage refused is only in this page,
// so it's kept unless one of them has saved since. Returns whether such a game was replaced.
pub fn catch_up() -> Bool {
  @slot.read_again()
  stored_then = @stored_at_refusal else return false
  stored_now = read_storage()
  if stored_now == stored_then { return false }

  // Only a write makes the slot let go of what was refused.
  write(stored_now)
  true
}

pub fn resume() -> Sitting? {
  saved = @slot.value
  sitting.restore(try saved.setup, saved.pieces, saved.practice_pieces)
}

pub fn last_setup() -> Setup? { @slot.value.last_setup }
