// Every test of a double press is here, whichever guard stops it. So are those of the results'
// first second.
import random
import test_tabs { BrowserTab, css, wait }
import ./samples { hare_game, losing_pieces }
import ./steps { aim, click_here, open_game, round, scores, sun }

with test_tabs

// A point in the window.
type Point = (F64, F64)

fn middle_of(tab: BrowserTab, target: Str) -> Point {
  box = tab.bounding_box(target)
  (box.x + box.width / 2.0, box.y + box.height / 2.0)
}

fn middle_of_cell(tab: BrowserTab, x: Int, y: Int) -> Point {
  box = tab.bounding_box(sun())
  (box.x + steps.pixels(tab, x), box.y + steps.pixels(tab, y))
}

type Pointer = mouse | finger

// A step can only name what's in front, so this gives that, and the point as measured from it.
fn in_front(tab: BrowserTab, point: Point) -> (Text, F64, F64) {
  target = if tab.is_visible(css("dialog")) { css("dialog") } else { css("html") }
  box = tab.bounding_box(target)
  (target, point.0 - box.x, point.1 - box.y)
}

fn move_to(tab: BrowserTab, point: Point) {
  (target, x, y) = in_front(tab, point)
  tab.point_at(target, x, y)
}

// Presses whatever is there.
fn press_at(tab: BrowserTab, pointer: Pointer, point: Point) {
  if pointer == :mouse {
    move_to(tab, point)
    click_here(tab)
  } else {
    (target, x, y) = in_front(tab, point)
    tab.finger_down(target, x, y)
    tab.finger_up()
  }
}

fn press_twice(tab: BrowserTab, pointer: Pointer, point: Point, gap: Duration) {
  press_at(tab, pointer, point)
  wait(gap)
  press_at(tab, pointer, point)
}

test "a click with an empty hand pins nothing, so a double click plays one round" {
  tab = open_game()
  aim(tab, 12, 12)
  click_here(tab)
  steps.pin(tab, "Fan", 11, 15)
  click_here(tab)
  expect round(tab) == "Round 2 of 8"
}

test "a double tap on a note doesn't press the Practice from here that appears over it" {
  set_time_limit(2m)
  tab = steps.open_saved(hare_game, losing_pieces)
  tab.resize(390, 750)
  panel = tab.bounding_box(css(".results"))
  for _ in 0..2 {
    tab.finger_down(css(".results"), panel.width - 80.0, panel.height - 25.0)
    tab.finger_up()
    wait(150ms)
  }

  expect not steps.is_practice(tab)
  button = tab.bounding_box("Practice from here")
  expect button.y < 725.0 < button.y + button.height
}

fn hold_fan(width: Int, height: Int) -> BrowserTab {
  tab = open_game()
  tab.resize(width, height)
  tab.click("Fan")
  for key in "left down down down".words() { tab.press(key) }
  tab
}

fn expect_fan_in_hand(tab: BrowserTab) {
  expect not tab.is_visible(css("dialog")) and steps.pinned(tab).is_empty()
  expect round(tab) == "Round 1 of 8" and tab.texts(css("[aria-pressed=true] .name")) == ["Fan"]
}

test "a double click on Stay pins nothing, but a click elsewhere pins at once" {
  set_time_limit(3m)
  tab = hold_fan(1920, 1080)
  tab.click("Leave the game")
  press_twice(tab, :mouse, middle_of(tab, "Stay"), each(150ms, 600ms))
  expect_fan_in_hand(tab)
  aim(tab, 11, 15)
  click_here(tab)
  expect scores(tab) == "30, 27, 26"
}

test "a double click beside the help pins nothing, but a later click there does" {
  set_time_limit(2m)
  tab = hold_fan(1366, 768)
  beside_help = middle_of_cell(tab, 1, 12)
  tab.click("How to play")
  press_twice(tab, :mouse, beside_help, 150ms)
  expect_fan_in_hand(tab)
  wait(2s)
  press_at(tab, :mouse, beside_help)
  expect steps.pinned(tab) == [samples.piece_at(:fan, 1, 12)]
}

// All that a press could change: what shows, what's chosen, what's saved and where the focus is.
fn state_of(tab: BrowserTab) -> List<Text> {
  marked = css(":is([aria-pressed=true], [aria-current=true], :checked, :focus)")
  [tab.screen(), "{tab.count(marked)}", tab.stored(:tab, "game") else ""] + tab.texts(marked)
}

// Presses, and then again within a second, with a hand that has moved by up to 16 pixels each way.
fn expect_second_press_ignored(
  tab: BrowserTab,
  pointer: Pointer,
  point: Point,
  edit dice: random.Rng,
) {
  press_at(tab, pointer, point)
  expect not tab.is_visible(css("dialog"))
  again = (point.0 + F64(dice.below(33) - 16), point.1 + F64(dice.below(33) - 16))
  if pointer == :mouse { move_to(tab, again) }
  wait(Duration.from_ms(100 + 100 * dice.below(9)))
  before = state_of(tab)
  press_at(tab, pointer, again)
  expect state_of(tab) == before
}

// The button that opens each dialog, and then what's pressed to close it. Turn, Pin and Mute are
// beside the help.
const closings: List<(Text, Text)> = [
  ("How to play", "On with the show"), ("How to play", "Turn"), ("How to play", "Pin"),
  ("How to play", "Mute"), ("Leave the game", "Stay"), ("Leave the game", "Leave"),
  ("Back to my game", "Stay"), ("Back to my game", "Leave"), ("Begin the eclipse", "Stay"),
  ("Begin the eclipse", "Leave"),
]

test "however a press closes a dialog, a second one does nothing, whatever is under it" {
  set_time_limit(5m)
  (width, height, pointer) = each(
    (1920, 1080, Pointer.mouse),
    (1366, 768, Pointer.finger),
    (390, 844, Pointer.finger),
    (844, 390, Pointer.mouse),
  )

  var dice = random.new(width)
  tab = steps.open_saved(hare_game, losing_pieces)
  tab.set_reduced_motion(true)
  tab.resize(width, height)
  steps.practice(tab, 1)
  practice = tab.stored(:tab, "game")
  for (opener, closer) in closings {
    Log.line("{opener}, and then {closer}")
    is_link = opener == "Begin the eclipse"
    tab.store(:tab, "game", practice)
    tab.visit(if is_link { "/?deal=40&request=ship&rivals=novices" } else { "/" })
    if not is_link { tab.press("1") }
    beside = if closer is "Turn" | "Pin" | "Mute" { some(middle_of(tab, closer)) } else { none }
    tab.press_in(opener, "enter")

    // In a smaller window, the help may cover that button.
    box = tab.bounding_box(css("dialog"))
    if beside is some(point) and point.0 < box.x + box.width { continue }
    expect_second_press_ignored(tab, pointer, beside else middle_of(tab, closer), edit dice)
  }
}

test "a press that begins within the second is ignored to its end, and so is a right click" {
  set_time_limit(2m)
  tab = hold_fan(1920, 1080)
  tab.click("Leave the game")
  tab.click("Stay")
  steps.tremble(tab, 22, 16)
  before = state_of(tab)
  tab.right_click(sun())
  tab.pointer_down()
  wait(2s)
  tab.pointer_up()
  expect state_of(tab) == before
  click_here(tab)
  expect steps.pinned(tab) == [samples.piece_at(:fan, 22, 16)]
}

test "after a double click on Stay, the keys work at once, and so does a click 25 pixels away" {
  set_time_limit(2m)
  tab = hold_fan(1920, 1080)
  tab.click("Leave the game")
  stay = middle_of(tab, "Stay")
  press_twice(tab, :mouse, stay, 150ms)
  if each(true, false) {
    tab.press_in("Pin", "enter")
  } else {
    press_at(tab, :mouse, (stay.0, stay.1 + 25.0))
  }

  expect round(tab) == "Round 2 of 8"
}

test "a click counts at once if a key closed the dialog, even where the dialog was just clicked" {
  set_time_limit(2m)
  tab = hold_fan(1920, 1080)
  on_sun = middle_of_cell(tab, 20, 12)
  tab.click("How to play")
  press_at(tab, :mouse, on_sun)
  expect tab.is_visible(css("dialog"))
  tab.press("escape")
  press_at(tab, :mouse, on_sun)
  expect steps.pinned(tab) == [samples.piece_at(:fan, 20, 12)]
}

test "a double press on the last Pin leaves the verdict and the final shadows showing" {
  set_time_limit(3m)
  (width, height) = each((360, 640), (1366, 650))
  tab = steps.open_saved(samples.hare_game, samples.spilling_pieces[..7])
  tab.resize(width, height)
  tab.click("Key")
  tab.double_click("Pin")
  expect tab.is_disabled("Play again")
  steps.wait_out_first_second()
  expect tab.is_enabled("Play again") and tab.is_visible("The final shadows")
  expect tab.texts(css("h1")) == ["Vesper cast the finest hare."]
  tab.click("Replay the eclipse")
  expect tab.is_visible("After round 4")
}

fn hold_last_key(width: Int, height: Int, pointer: Pointer) -> BrowserTab {
  tab = steps.open_saved(hare_game, losing_pieces[..7], has_touch_screen: pointer == :finger)
  tab.resize(width, height)
  tab.press_in("Key", "enter")
  tab
}

test "a slow double press on the last Pin chooses no note, but one can be chosen a second later" {
  set_time_limit(3m)
  (width, height, pointer) = each((1366, 650, Pointer.mouse), (390, 844, Pointer.finger))
  tab = hold_last_key(width, height, pointer)
  press_twice(tab, pointer, middle_of(tab, "Pin"), 700ms)
  expect scores(tab) == "105, 103, 101" and tab.count(css("[aria-current=true]")) == 0
  expect not tab.is_checked("Shadows only")
  steps.wait_out_first_second()
  tab.click("Note 2")
  expect scores(tab) == "−9, 27, 26"
}

type LastPin = button | sun | enter

test "for a second after any last pin, a press there or anywhere in the results does nothing" {
  set_time_limit(5m)
  (width, height, pointer, way) = each(
    (1366, 900, Pointer.mouse, LastPin.sun),
    (1366, 650, Pointer.mouse, LastPin.enter),
    (390, 844, Pointer.finger, LastPin.button),
  )

  var dice = random.new(height)
  tab = hold_last_key(width, height, pointer)
  tab.set_reduced_motion(true)
  for is_practice in [false, true] {
    if is_practice {
      for label in ["Note 8", "Practice from here", "Key"] { tab.press_in(label, "enter") }
    }

    spot = middle_of(tab, if way == :sun { sun() } else { "Pin" })
    if way == :enter { tab.press("enter") } else { press_at(tab, pointer, spot) }
    wait(750ms)
    before = state_of(tab)
    press_at(tab, pointer, spot)
    expect state_of(tab) == before
    panel = tab.bounding_box(css(".results"))
    for y in 10..(panel.height - 1.0).to_int_clamped() by 25 {
      x = 10 + dice.below((panel.width - 30.0).to_int_clamped())
      press_at(tab, pointer, (panel.x + F64(x), panel.y + F64(y)))
      expect state_of(tab) == before
    }

    expect tab.is_disabled("Play again")
    steps.wait_out_first_second()
  }
}

test "the keys and the toolbar work at once after the last pin" {
  set_time_limit(2m)
  tab = hold_last_key(1366, 650, :mouse)
  press_twice(tab, :mouse, middle_of(tab, "Pin"), 150ms)
  tab.press_in("Note 2", "enter")
  expect scores(tab) == "−9, 27, 26"
  tab.click("Mute")
  expect tab.is_visible("Unmute") and tab.is_disabled("Play again")
}

test "after a reload, Play again and the slider wait for a second, but the notes don't" {
  set_time_limit(2m)
  tab = steps.open_saved(hare_game, losing_pieces)
  slider = middle_of(tab, "Replay the eclipse")
  wait(900ms)
  press_at(tab, :mouse, slider)
  expect tab.is_disabled("Play again") and scores(tab) == "94, 103, 101"
  wait(100ms)
  press_at(tab, :mouse, slider)
  expect tab.is_enabled("Play again") and scores(tab) == "66, 80, 73"

  tab.reload()
  tab.click("Note 2")
  expect tab.texts(css("[aria-current=true]")) == ["2"] and scores(tab) == "−9, 27, 26"
  expect tab.is_disabled("Play again")
}

fn finish_practice() -> BrowserTab {
  tab = steps.open_saved(hare_game, losing_pieces)
  steps.practice(tab, 8)
  steps.pin(tab, "Key", 8, 18)
  tab
}

test "after Back to my game, Play again waits for a second, but the notes don't" {
  set_time_limit(2m)
  tab = finish_practice()
  wait(2s)
  tab.click("Back to my game")
  expect scores(tab) == "94, 103, 101"
  tab.click("Note 2")
  expect scores(tab) == "−9, 27, 26" and tab.is_disabled("Play again")
  steps.wait_out_first_second()
  expect tab.is_enabled("Play again")
}

test "the second after a practice's last pin runs on, if a key goes back to my game" {
  set_time_limit(2m)
  tab = finish_practice()
  wait(500ms)
  tab.press_in("Back to my game", "enter")
  tab.click("Note 2")
  expect scores(tab) == "94, 103, 101"
  wait(600ms)
  tab.click("Note 2")
  expect scores(tab) == "−9, 27, 26" and tab.is_disabled("Play again")
}
