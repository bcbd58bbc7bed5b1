// What outlasts a reload: this tab's game or its last one's setup, and the wins from every tab.
import json { Json }
import storage
import ./cutouts { Piece }
import ./game { Game, Setup }
import ./requests { Request }
import ./wins

// Only your own moves are saved. They're played again through the rules, so no save can break one.
data SavedGame { setup: Setup? = none, pieces: List<Piece> = [], last_setup: Setup? = none }
SavedGame is Json

live saved_game = storage.slot("game", SavedGame {}, area: :tab)
live record = storage.slot("record", wins.Record {})

// This one is never written, so it has just what's in storage.
live stored_record = storage.slot("record", wins.Record {})

pub fn save(playing: Game) {
  @saved_game.set(SavedGame { setup: playing.setup, pieces: playing.draft.pieces.you })
  if wins.earned_by(playing) is some(win) { @record.change(it => it.add(win)) }
  retry_wins()
}

// Its setup is kept for the menu.
pub fn forget_game(setup: Setup) {
  @saved_game.set(SavedGame { last_setup: setup })
  retry_wins()
}

// A slot whose save was refused keeps its own value, and won't merge it with another tab's.
fn retry_wins() {
  if not @record.has_failed { return }
  @stored_record.read_again()
  var merged = copy @stored_record.value
  merged.merge(@record.value)
  @record.set(merged)
}

pub fn resume() -> Game? {
  game.replay(try @saved_game.value.setup, @saved_game.value.pieces)
}

pub fn last_setup() -> Setup? { @saved_game.value.last_setup }

pub fn stars(request: Request) -> Int { @record.value.stars(request) }
