// The cutout that you're holding, until you pin it or put it back.
import ./cutouts { Cutout, Piece }
import ./grid { Cell }

pub var held: Piece? = none

// Whether the mouse was what last put the held cutout in its place.
var was_carried = false

// A mouse that's on its way to Pin carries the cutout to the edge, where it may not be wanted.
pub fn allows_pin_button(is_mouse_on_sun: Bool) -> Bool {
  @held is not none and (is_mouse_on_sun or not @was_carried)
}

// A new cutout takes the place of the one that was held, so the two are easy to compare.
pub fn hold(cutout: Cutout, first_place: Cell = grid.center) {
  if @held is none { @was_carried = false }
  if @held?.cutout != cutout { @held = Piece { cutout, pin: @held?.pin else first_place } }
}

pub fn empty() { @held = none }

pub fn aim(pin: Cell, is_by_mouse: Bool = false) {
  if edit @held is some(piece) {
    piece.pin = pin
    @was_carried = is_by_mouse
  }
}

pub fn nudge(across: Int, down: Int) {
  if @held is some(piece) {
    aim(grid.nearest_cell(piece.pin.x + across, piece.pin.y + down))
  }
}

pub fn turn() {
  if edit @held is some(piece) { piece.pose = piece.pose.turned() }
}

pub fn flip() {
  if edit @held is some(piece) { piece.pose = piece.pose.flipped() }
}
