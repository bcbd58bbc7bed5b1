// The game that's being played, and the cutout that's in your hand.
import ./cutouts { Cutout, Piece }
import ./game { Game, Setup }
import ./grid { Cell }

pub var current: Game? = none
pub var held: Piece? = none

pub fn start(setup: Setup) {
  @current = Game(setup)
  @held = none
}

pub fn leave() {
  @current = none
  @held = none
}

// A new cutout takes the place of the one that was held, so the two are easy to compare.
pub fn hold(cutout: Cutout) {
  if @held?.cutout != cutout { @held = Piece { cutout, pin: @held?.pin else grid.center } }
}

pub fn aim(pin: Cell) {
  if edit @held is some(piece) { piece.pin = pin }
}

pub fn turn() {
  if edit @held is some(piece) { piece.pose = piece.pose.turned() }
}

pub fn flip() {
  if edit @held is some(piece) { piece.pose = piece.pose.flipped() }
}

pub fn pin() {
  piece = @held.take() else return
  if edit @current is some(playing) {
    playing.play(piece) catch _ { panic("the held cutout isn't on offer") }
  }
}
