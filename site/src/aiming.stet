// Placing the held cutout with a pointer. A mouse carries it, and pins it when the button is let
// go. A finger would hide it, so a finger slides it from a distance, and never pins it.
import browser
import page
import ./grid { Cell }
import ./hand
import ./session

// This is measured in cells.
data GridPoint { x: F64, y: F64 }

data Slide {
  finger: Int,
  from: GridPoint,
  pin: Cell,
  shift: (Int, Int) = (0, 0),
  has_moved: Bool = false,
}

var is_pressed = false

// The mouse's latest event, while it's on the sun. This isn't a cell, since a scroll or a resize
// can move the sun under it.
var mouse: PointerEvent? = none
pub live is_mouse_on_sun = @mouse is not none

// A press on a card counts too, which lets a cutout be dragged straight from the pack.
pub fn press() { @is_pressed = true }

// The window hears a press end wherever that happens, even outside the page.
task end_presses {
  loop {
    await Window.wait_for(["pointerup", "pointercancel"])
    @is_pressed = false
  }
}

// Enter pins only while the sun has the focus, which leaves it free to press buttons.
pub fn focus() { Window.focus("sun") }

// toolbar.css asks the same of the screen, to choose its hint.
pub fn is_finger(event: PointerEvent) -> Bool {
  acts_as_finger(event, Window.matches_media("(hover: none)"))
}

fn acts_as_finger(event: PointerEvent, is_touch_screen: Bool) -> Bool {
  // Where the hint says to slide and then press Pin, nothing but a mouse pins by being let go.
  spec is_mouse = not event.touch and not event.pen
  claim if is_touch_screen { result != is_mouse }

  // Where it says to click the sun, anything but a finger does.
  claim if not is_touch_screen { result == event.touch }

  event.touch or (event.pen and is_touch_screen)
}

// Measures from where the sun is now, if it's showing, whichever element heard the event.
fn grid_point(event: PointerEvent) -> GridPoint? {
  sun = try page.rect("#sun")
  GridPoint {
    x: (event.client_x - sun.x) / sun.width * F64(grid.side),
    y: (event.client_y - sun.y) / sun.height * F64(grid.side),
  }
}

fn cell_under(event: PointerEvent) -> Cell? {
  point = try grid_point(event)
  grid.cell_at(point.x.floor().to_int_clamped(), point.y.floor().to_int_clamped())
}

pub fn cell_under_mouse() -> Cell? { cell_under(try @mouse) }

// Only a new cell carries the cutout, so that a tremble doesn't undo the arrow keys.
fn follow_mouse(event: PointerEvent) {
  if is_finger(event) { return }
  cell = cell_under(event) else return lose_mouse(event)
  if cell_under_mouse() != cell { hand.aim(cell, is_by_mouse: true) }
  @mouse = event
}

// Hears of the mouse when it's over something other than the sun. It's still on the sun if a dialog
// has only opened over it, so that closing the dialog doesn't move the cutout.
pub fn watch_mouse(event: PointerEvent) {
  cell = cell_under(event)
  if cell is none or cell != cell_under_mouse() { lose_mouse(event) }
}

pub fn lose_mouse(event: PointerEvent) {
  if not is_finger(event) { forget_mouse() }
}

pub fn forget_mouse() { @mouse = none }

// This lies over your sun.
pub view AimingPad() {
  // Only the pad hears a finger lift, so a slide mustn't outlast it.
  var slide: Slide? = none

  // After a reload, a resting mouse may seem to enter only as it's pressed, which mustn't move the
  // cutout. But that's the only way in which a pen that can't hover comes onto the sun.
  fn enter(event: PointerEvent) {
    buttons = browser.event_of(event.handle)?.as<MouseEvent>()?.buttons
    if event.pen or buttons == 0 { follow_mouse(event) }
  }

  fn begin(event: PointerEvent) {
    if not is_finger(event) { @mouse = event }
    piece = hand.held else return
    if not is_finger(event) {
      @is_pressed = event.button == 0 and not event.ctrl
    } else if @slide is none and grid_point(event) is some(from) {
      @slide = Slide { finger: event.id, from, pin: piece.pin }
    }
  }

  fn slide_to(event: PointerEvent) {
    if edit @slide is some(slide) and slide.finger == event.id {
      point = grid_point(event) else return
      across = (point.x - slide.from.x).round().to_int_clamped()
      down = (point.y - slide.from.y).round().to_int_clamped()
      if slide.shift == (across, down) { return }
      slide.shift = (across, down)
      slide.has_moved = true
      hand.aim(grid.nearest_cell(slide.pin.x + across, slide.pin.y + down))
    }
  }

  // Returns the slide that this finger was making, if any.
  fn end_slide(event: PointerEvent) -> Slide? {
    if @slide?.finger == event.id { @slide.take() } else { none }
  }

  fn finish(event: PointerEvent) {
    cell = cell_under(event)
    if is_finger(event) {
      ended = end_slide(event) else return
      if not ended.has_moved and cell is some(tapped) { hand.aim(tapped) }
    } else if @is_pressed and cell is not none {
      session.pin()
    }
  }

  <div
    id="sun"
    role="application"
    aria-label="Your sun. The arrow keys move a cutout, and Enter pins it."
    tabindex="0"
    on.keydown.enter={if not event.repeat { session.pin() }}
    class.is-holding={hand.held is not none}
    on.pointerdown={begin(event)}
    on.pointerenter={enter(event)}
    on.pointermove={if is_finger(event) { slide_to(event) } else { follow_mouse(event) }}
    on.pointerleave={watch_mouse(event)}
    on.pointerup={finish(event)}
    on.pointercancel={_ = end_slide(event)}
    on.contextmenu.prevent={if @slide is none { hand.turn() }}
  ></div>
}
