// A press that closes a dialog or ends a game uncovers something else, which the rest of a double
// press mustn't reach. Stet's own guard lasts only half a second, and doesn't cover the sun.
//
// An element can also have every press in it dropped, while its `data-drops-presses` is true.
// The results do that when first_second.stet says so.
import browser

// How far apart, in CSS pixels, a trembling hand's two presses may be.
const tremble = 24.0

// This is measured in CSS pixels.
data WindowPoint { x: F64, y: F64 }

// Where a pointer was last let go, unless a key has been pressed since.
var last_release: WindowPoint? = none

// Where a press does nothing for now, since one there has just had its effect.
var spent: WindowPoint? = none

// The pointer of the latest press, if that's being ignored. It's ignored to its end, however late.
var ignored_pointer: Int? = none

action spend(spot: WindowPoint) {
  restart if running

  @spent = spot
  await sleep(1s)
  @spent = none
}

pub fn spend_last_release() {
  if @last_release is some(spot) { spend(spot) }
}

fn window_point(event: MouseEvent) -> WindowPoint {
  WindowPoint { x: event.client_x, y: event.client_y }
}

fn is_in(event: Event, selector: Str) -> Bool {
  event.target_element?.closest(selector) is not none
}

// A dialog that's open was there to be seen, so a press on it, or beside it, is always meant.
fn is_stray(event: MouseEvent) -> Bool {
  if is_in(event, "dialog") { return false }
  if is_in(event, "[data-drops-presses=true]") { return true }
  @spent is some(spot) and (event.client_x - spot.x).hypot(event.client_y - spot.y) <= tremble
}

fn drop(event: Event) {
  event.prevent_default()
  event.stop_immediate_propagation()
}

fn begin_press(event: browser.PointerEvent) {
  @ignored_pointer = if is_stray(event) { event.pointer_id } else { none }
  if @ignored_pointer is not none { drop(event) }
}

fn end_press(event: browser.PointerEvent) {
  if @ignored_pointer == event.pointer_id { return drop(event) }
  @last_release = window_point(event)

  // If this leaves the dialog open, that still covers the spot.
  if is_in(event, "dialog") { spend(window_point(event)) }
}

// A key can also click a button or ask for a menu, but it has no count of clicks and no button.
fn follow_press(event: browser.PointerEvent) {
  is_by_pointer = event.detail > 0 or event.button > 0 or event.pointer_type is "touch" | "pen"
  if is_by_pointer and (@ignored_pointer is not none or is_stray(event)) { drop(event) }
}

fn press_key(event: Event) {
  @last_release = none

  // It's this key that closes the dialog, if anything does.
  if is_in(event, "dialog") { @spent = none }
}

// These hear each event before any element does.
pub fn listen() {
  window.on_pointerdown(event => begin_press(event), capture: true)
  window.on_pointerup(event => end_press(event), capture: true)
  window.on_click(event => follow_press(event), capture: true)
  window.on_contextmenu(event => follow_press(event), capture: true)
  window.on_keydown(event => press_key(event), capture: true)
}
