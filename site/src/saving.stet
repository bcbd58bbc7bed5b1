// What outlasts a reload: this tab's game, and the wins from every tab.
import json { Json }
import storage
import ./cutouts { Piece }
import ./game { Game, Setup }
import ./requests { Request }
import ./rivals { Skill }

// Only your own moves are saved. They're played again through the rules, so no save can break one.
data SavedGame { setup: Setup? = none, pieces: List<Piece> = [] }
SavedGame is Json

data Win { request: Request, skill: Skill }
Win is Json

data Record { wins: List<Win> = [] }
Record is Json

live saved_game = storage.slot("game", SavedGame {}, area: :tab)
live record = storage.slot("record", Record {})

pub fn save(playing: Game) {
  @saved_game.set(SavedGame { setup: playing.setup, pieces: playing.draft.pieces.you })
  if playing.draft.is_over() and playing.leaders().has(:you) {
    win = Win { request: playing.setup.request, skill: playing.setup.skill }
    @record.change(it => if not it.wins.has(win) { it.wins.push(win) })
  }
}

pub fn forget_game() { @saved_game.set(SavedGame {}) }

pub fn resume() -> Game? {
  var resumed = Game(try @saved_game.value.setup)
  for piece in @saved_game.value.pieces {
    resumed.play(piece) catch _ { return none }
  }

  resumed
}

// A request has a star for each level of skill, up to the highest that you've won against.
pub fn stars(request: Request) -> Int {
  @record.value.wins.filter(win => win.request == request).map(win => Int(win.skill) + 1).max()
    else 0
}
