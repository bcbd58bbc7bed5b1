// What outlasts a reload: this tab's game and practice or else its last setup, and every tab's
// wins.
import json { Json }
import storage
import ./cutouts { Piece }
import ./game { Setup }
import ./requests { Request }
import ./sitting { Sitting }
import ./wins

// Only your own moves are saved. They're played again through the rules, so no save can break one.
data SavedGame {
  setup: Setup? = none,
  pieces: List<Piece> = [],
  practice_pieces: List<Piece>? = none,
  last_setup: Setup? = none,
}

SavedGame is Json

live saved_game = storage.slot("game", SavedGame {}, area: :tab)
live record = storage.slot("record", wins.Record {})

// This one is never written, so it has just what's in storage.
live stored_record = storage.slot("record", wins.Record {})

pub fn save(current: Sitting) {
  @saved_game.set(SavedGame {
    setup: current.real.setup,
    pieces: current.real.draft.pieces.you,
    practice_pieces: current.practice?.draft.pieces.you,
  })

  retry_wins()
}

pub fn add_win(win: wins.Win) { @record.change(it => it.add(win)) }

// Its setup is kept for the menu.
pub fn forget_game(setup: Setup) {
  @saved_game.set(SavedGame { last_setup: setup })
  retry_wins()
}

// A slot whose save was refused keeps its own value, and won't merge it with another tab's.
fn retry_wins() {
  if not @record.has_failed { return }
  @stored_record.read_again()
  var merged = copy @stored_record.value
  merged.merge(@record.value)
  @record.set(merged)
}

pub fn resume() -> Sitting? {
  saved = @saved_game.value
  sitting.restore(try saved.setup, saved.pieces, saved.practice_pieces)
}

pub fn last_setup() -> Setup? { @saved_game.value.last_setup }

pub fn stars(request: Request) -> Int { @record.value.stars(request) }
