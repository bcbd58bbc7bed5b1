// What outlasts a reload: this tab's game and practice or else its last setup, and every tab's
// wins.
import json { Json }
import storage
import ./cutouts { Piece }
import ./game { Setup }
import ./requests { Request }
import ./sitting { Sitting }
import ./wins

// Only your own moves are saved. They're played again through the rules, so no save can break one.
pub data SavedGame {
  setup: Setup? = none,
  pieces: List<Piece> = [],
  practice_pieces: List<Piece>? = none,
  last_setup: Setup? = none,
}

pub SavedGame is Json

// The part of a save that no damage to its practice may spoil.
data RealGame { setup: Setup, pieces: List<Piece> }

RealGame is Json

pub fn read_save(text: Str) -> SavedGame? {
  if json.try_decode<SavedGame>(text) is some(whole) { return whole }
  real = try (json.try_decode<RealGame>(text) else read_before_practice(text))
  SavedGame { setup: real.setup, pieces: real.pieces }
}

// The save may not even be JSON any more, but the real game's pieces are the first list in it.
fn read_before_practice(text: Str) -> RealGame? {
  (start, _) = text.cut_text("],")
  if start == text { none } else { json.try_decode<RealGame>(start + "]}") }
}

live saved_game = storage.slot("game", SavedGame {}, from_text: read_save, area: :tab)
live record = storage.slot("record", wins.Record {})

// These are never written, so they have just what's in storage.
live stored_game = storage.slot("game", SavedGame {}, from_text: read_save, area: :tab)
live stored_record = storage.slot("record", wins.Record {})

// What was left in storage when this page's game was refused.
var left_in_storage: SavedGame? = none

pub fn save(current: Sitting) {
  write(SavedGame {
    setup: current.real.setup,
    pieces: current.real.draft.pieces.you,
    practice_pieces: current.practice?.draft.pieces.you,
  })
}

fn write(saved: SavedGame) {
  @saved_game.set(saved)
  @left_in_storage = if @saved_game.has_failed { read_stored_game() } else { none }
  retry_wins()
}

fn read_stored_game() -> SavedGame {
  @stored_game.read_again()
  @stored_game.value
}

// Takes in what the tab's other pages have saved. A game that storage refused is only in this page,
// so it's kept unless one of them has saved since.
pub fn catch_up() {
  @saved_game.read_again()
  if @left_in_storage is some(left) and read_stored_game() != left { write(read_stored_game()) }
}

pub fn add_win(win: wins.Win) { @record.change(it => it.add(win)) }

// Its setup is kept for the menu.
pub fn forget_game(setup: Setup) { write(SavedGame { last_setup: setup }) }

// A slot whose save was refused keeps its own value, and won't merge it with another tab's.
fn retry_wins() {
  if not @record.has_failed { return }
  @stored_record.read_again()
  var merged = copy @stored_record.value
  merged.merge(@record.value)
  @record.set(merged)
}

pub fn resume() -> Sitting? {
  saved = @saved_game.value
  sitting.restore(try saved.setup, saved.pieces, saved.practice_pieces)
}

pub fn last_setup() -> Setup? { @saved_game.value.last_setup }

pub fn stars(request: Request) -> Int { @record.value.stars(request) }
