import test_tabs { BrowserTab, css, role, wait }
import ./samples
import ./steps {
  aim, click_here, finger_down_on, open_game, pixels, plaque, round, slide_finger_to, sun, tap_cell,
  tremble,
}

with test_tabs

test "a cutout can be dragged from its card to the sun" {
  tab = open_game()
  tab.hover("Fan")
  tab.pointer_down()
  aim(tab, 18, 15)
  tab.pointer_up()
  expect plaque(tab, "you") == "You 2 16 matched − 14 spilled"
}

test "a press that ends off the sun, or began on something else, pins nothing" {
  tab = open_game()
  tab.click("Fan")
  aim(tab, 12, 12)
  tab.pointer_down()
  aim(tab, 27, 12)
  tab.pointer_up()
  tab.hover("Flip")
  tab.pointer_down()
  aim(tab, 12, 12)
  tab.pointer_up()
  expect round(tab) == "Round 1 of 8" and tab.is_enabled("Pin")
}

test "a click with Control held pins nothing" {
  tab = open_game()
  tab.click("Fan")
  aim(tab, 11, 15)
  tab.key_down("control")
  click_here(tab)
  tab.key_up("control")
  expect steps.pinned(tab).is_empty()
  click_here(tab)
  expect steps.scores(tab) == "30, 27, 26"
}

test "a right click turns the cutout without pinning it" {
  tab = open_game()
  tab.click("Bottle")
  aim(tab, 10, 14)

  // Upright, one of its 18 cells sticks out of the hare's back.
  expect tab.texts(css(".gain"))[0] == "+16 right now"
  tab.right_click(sun())
  expect tab.texts(css(".gain"))[0] == "+18 right now"
}

test "a tap places the cutout, a slide moves it from afar, and only Pin pins it" {
  tab = open_game()
  tab.tap("Fan")
  tap_cell(tab, 11, 15)
  expect tab.texts(css(".gain"))[0] == "+30 right now"
  finger_down_on(tab, 5, 22)
  slide_finger_to(tab, 12, 22)
  tab.finger_up()
  expect round(tab) == "Round 1 of 8"
  tab.tap("Pin")
  expect plaque(tab, "you") == "You 2 16 matched − 14 spilled"
}

test "a slide survives a second finger, and another can follow one that was interrupted" {
  tab = open_game()
  tab.tap("Fan")
  finger_down_on(tab, 5, 19)
  tab.finger_down(sun(), pixels(tab, 20), pixels(tab, 5), finger: 2)
  tab.finger_up(finger: 2)
  slide_finger_to(tab, 4, 22)
  tab.cancel_touch()
  expect tab.texts(css(".gain"))[0] == "+30 right now"
  tap_cell(tab, 18, 15)
  expect tab.texts(css(".gain"))[0] == "+2 right now"
}

// The grid's corner is off the sun, so a cutout that's moved there earns nothing.
fn expect_tap_aims(tab: BrowserTab) {
  tab.tap(css(".paper:first-child"))
  expect tab.texts(css(".gain"))[0] != "0 right now"
  tap_cell(tab, 0, 24)
  expect tab.texts(css(".gain"))[0] == "0 right now"
}

test "a finger that's on the sun as a game ends can aim in the next game" {
  set_time_limit(2m)
  (tab, last) = steps.open_last_round(samples.ship_win)
  tab.tap(last.cutout.title)
  finger_down_on(tab, 5, 19)
  tab.press("enter")
  tab.finger_up()
  steps.wait_out_first_second()
  tab.tap("Play again")
  tab.tap("Begin the eclipse")
  expect_tap_aims(tab)
}

type Interruption = pin | put_back | swap | read_rules | leave

test "whatever happens while a finger is on the sun, the next one can aim" {
  set_time_limit(3m)
  tab = open_game()
  tab.tap("Fan")
  finger_down_on(tab, 5, 19)
  slide_finger_to(tab, 15, 19)
  match each(Interruption.pin, :put_back, :swap, :read_rules, :leave) {
    :pin => tab.press("enter")
    :put_back => tab.press("escape")
    :swap => tab.press("2")
    :read_rules => {
      tab.press_in("How to play", "enter")
      tab.press("escape")
    }
    :leave => {
      tab.press_in("Leave the game", "enter")
      tab.press_in("Leave", "enter")
    }
  }

  tab.finger_up()
  if tab.is_visible("Begin the eclipse") { tab.tap("Begin the eclipse") }
  expect_tap_aims(tab)
}

// A page test has no pen.
test "a pen on a tablet slides the cutout, as the hint there says" {
  expect acts_as_finger(PointerEvent { pen: true }, true)
}

fn gain(tab: BrowserTab) -> Text { tab.texts(css(".gain b"))[0] }

// Leaves the mouse at (18, 15), and the Fan at (11, 15).
fn open_nudged_fan() -> BrowserTab {
  tab = open_game()
  tab.click("Fan")
  aim(tab, 18, 15)
  expect gain(tab) == "+2"
  for _ in 0..7 { tab.press("left") }
  expect gain(tab) == "+30"
  tab
}

test "a click pins the cutout where the arrow keys left it, even if the mouse trembles" {
  tab = open_nudged_fan()
  tremble(tab, 18, 15)
  expect gain(tab) == "+30"
  click_here(tab)
  expect plaque(tab, "you") == "You 30 30 matched − 0 spilled"
}

test "the mouse takes the cutout back from the arrow keys by moving into another cell" {
  tab = open_nudged_fan()
  aim(tab, 17, 15)
  expect gain(tab) == "+12"
  click_here(tab)
  expect plaque(tab, "you") == "You 12 21 matched − 9 spilled"
}

test "a cutout that's picked by its number appears under the mouse, round after round" {
  tab = open_game()
  aim(tab, 11, 15)
  tab.press("1")
  expect gain(tab) == "+27"
  click_here(tab)
  expect plaque(tab, "you") == "You 27 27 matched − 0 spilled"
  tab.press("1")
  tab.press("enter")
  expect steps.pinned(tab).map(piece => (piece.pin.x, piece.pin.y)) == [(11, 15), (11, 15)]
}

test "once the mouse has left the sun, a cutout that's picked by its number appears in the middle" {
  tab = open_game()
  aim(tab, 11, 15)
  tab.hover("Mute")
  tab.press("1")
  expect gain(tab) == "+23"
  tab.click("Pin")
  expect plaque(tab, "you") == "You 23 25 matched − 2 spilled"
}

test "a finger's last touch doesn't count as a mouse" {
  tab = open_game()
  finger_down_on(tab, 11, 15)
  if each(true, false) { tab.finger_up() }
  tab.press("1")
  expect gain(tab) == "+23"
}

test "as a dialog closes, the mouse takes the cutout only if it has moved meanwhile" {
  set_time_limit(2m)
  tab = open_nudged_fan()
  (square, x, y) = (tab.bounding_box(sun()), pixels(tab, 18), pixels(tab, 15))
  tab.press_in("How to play", "enter")

  // The browser needs time to report that the dialog has come over the resting mouse.
  wait(1s)
  has_moved = each(false, true)
  if has_moved { tab.hover("On with the show") }
  rules = tab.bounding_box(role(:dialog))
  tab.point_at(role(:dialog), square.x + x + 1.0 - rules.x, square.y + y - rules.y)
  tab.press("escape")
  tremble(tab, 18, 15)
  expect gain(tab) == if has_moved { "+2" } else { "+30" }
}

test "a pick finds the cell that's under the mouse now, after the window has changed" {
  tab = open_game()
  tab.resize(1280, 800)
  aim(tab, 13, 15)

  // A wider window moves the sun two cells to the right.
  tab.resize(1400, 800)
  tab.press("1")
  expect gain(tab) == "+27"
}

test "in the next game, a pick appears under the mouse only if that's still on the sun" {
  set_time_limit(2m)
  tab = open_game()
  aim(tab, 11, 15)
  tab.press_in("Leave the game", "enter")
  tab.press_in("Leave", "enter")
  has_moved = each(false, true)
  if has_moved { tab.hover("Mute") }
  tab.press_in("Begin the eclipse", "enter")
  tab.press("1")
  tab.press("enter")
  expect steps.pinned(tab)[0].pin == if has_moved { grid.center } else { Cell { x: 11, y: 15 } }
}

test "a finger that trembles on the sun doesn't undo the arrow keys either" {
  tab = open_game()
  tab.tap("Fan")
  finger_down_on(tab, 5, 19)
  for key in "left down down down".words() { tab.press(key) }
  tab.finger_move(sun(), pixels(tab, 5) + 3.0, pixels(tab, 19))
  expect gain(tab) == "+30"
}

// Aims the Fan by mouse, which then carries it to the sun's edge on the way to Pin.
fn open_stranded_fan() -> BrowserTab {
  tab = open_game()
  tab.click("Fan")
  aim(tab, 11, 15)
  aim(tab, 24, 15)
  tab.hover("Pin")
  tab
}

test "Pin refuses a cutout that the mouse left at the edge, until an arrow key moves it" {
  tab = open_stranded_fan()
  click_here(tab)
  expect round(tab) == "Round 1 of 8" and tab.is_disabled("Pin")
  for _ in 0..4 {
    tab.click("Turn")
    expect tab.is_disabled("Pin")
  }

  tab.press("left")
  expect gain(tab) == "−21" and tab.is_enabled("Pin")
  tab.click("Pin")
  expect tab.texts(css(".you .score")) == ["−21"]
}

test "a finger can aim and pin a cutout that the mouse left at the edge" {
  tab = open_stranded_fan()
  expect tab.is_disabled("Pin")
  tap_cell(tab, 11, 15)
  expect gain(tab) == "+30"
  tab.tap("Pin")
  expect plaque(tab, "you") == "You 30 30 matched − 0 spilled"
}

test "the keys still work after Pin is disabled while it has the focus" {
  tab = open_game()
  tab.click("Fan")
  aim(tab, 12, 15)
  tab.focus("Pin")
  tab.hover("Mute")
  expect tab.is_disabled("Pin")
  tab.press("left")
  tab.press("enter")
  expect plaque(tab, "you") == "You 30 30 matched − 0 spilled"
}

test "Enter still pins after Pin has refused" {
  tab = open_stranded_fan()
  click_here(tab)
  tab.press("enter")
  expect plaque(tab, "you") == "You −16 0 matched − 16 spilled"
}

test "a mouse that hasn't stirred since a reload pins the cutout where it's shown" {
  tab = open_game()
  aim(tab, 11, 15)
  tab.reload()
  tab.press("1")
  shown = gain(tab)
  click_here(tab)
  expect "+{tab.texts(css(".you .score"))[0]}" == shown
}
