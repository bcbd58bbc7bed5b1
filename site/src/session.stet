// The game that's being played, and the cutout that's in your hand.
import widgets/dialog
import ./cutouts { Cutout, Piece }
import ./game { Game, Setup }
import ./grid { Cell }
import ./links
import ./saving
import ./sound

pub var current: Game? = if links.challenge is none { saving.resume() } else { none }
pub var held: Piece? = none

// Whether the mouse was what last put the held cutout in its place.
pub var was_carried = false

// The cutout that's left in the last pack can't be picked.
pub live on_offer: List<Cutout> = if @current is some(playing) and not playing.draft.is_over() {
  playing.draft.packs.you
} else {
  []
}

// Behind a challenge's menu, the tab's game is only in its save.
pub fn has_unfinished_game() -> Bool {
  playing = (@current else saving.resume()) else return false
  not playing.draft.is_over()
}

// Asks, if there's an unfinished game to lose.
pub fn may_leave() -> Bool {
  if not has_unfinished_game() { return true }
  await dialog.confirm(
    "Leave your unfinished eclipse?",
    detail: "Your shadow will be lost.",
    accept: "Leave",
    decline: "Stay",
  )
}

pub fn resume() { @current = saving.resume() }

pub fn start(setup: Setup) {
  fresh = Game(setup)
  saving.save(fresh)
  @current = fresh
  @held = none
}

pub fn leave() {
  setup = @current?.setup else return
  if not await may_leave() { return }
  saving.forget_game(setup)
  @current = none
  @held = none
}

// A new cutout takes the place of the one that was held, so the two are easy to compare.
pub fn hold(cutout: Cutout, first_place: Cell = grid.center) {
  if @held is none { @was_carried = false }
  if @held?.cutout != cutout { @held = Piece { cutout, pin: @held?.pin else first_place } }
}

pub fn put_back() { @held = none }

pub fn aim(pin: Cell, is_by_mouse: Bool = false) {
  if edit @held is some(piece) {
    piece.pin = pin
    @was_carried = is_by_mouse
  }
}

pub fn nudge(across: Int, down: Int) {
  if @held is some(piece) {
    aim(grid.nearest_cell(piece.pin.x + across, piece.pin.y + down))
  }
}

pub fn turn() {
  if edit @held is some(piece) { piece.pose = piece.pose.turned() }
}

pub fn flip() {
  if edit @held is some(piece) { piece.pose = piece.pose.flipped() }
}

pub fn pin() {
  piece = @held.take() else return
  var playing = @current else return
  playing.play(piece) catch _ { panic("the held cutout isn't on offer") }
  saving.save(playing)
  sound.mark_round(playing)
  @current = playing
}
