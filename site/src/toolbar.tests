import random
import test_tabs { css, role }
import ./samples
import ./steps { open_game, round }

with test_tabs

test "keys that are pressed over the rules leave the held cutout alone" {
  tab = open_game()
  tab.click("Fan")
  tab.click("How to play")
  expect tab.is_visible(role(:dialog))
  tab.press("1")
  tab.press("escape")
  expect not tab.is_visible(role(:dialog))
  expect tab.texts(css("[aria-pressed=true] .name")) == ["Fan"]
}

test "the help explains what the results offer, and fits a phone" {
  set_time_limit(2m)
  tab = open_game()
  tab.resize(320, 568)
  tab.click("How to play")
  expect tab.texts(css(".help h3"))[3..] == ["Expected scores", "Notes", "Practice", "Shadows only"]
  expect tab.has_text(role(:dialog), "Scored is what each cutout came to in the final light")
  expect not tab.overflows_horizontally(role(:dialog))
  tab.click("On with the show")
  expect not tab.is_visible(role(:dialog))
}

test "leaving asks first, and the next game starts with an empty hand" {
  tab = open_game()
  steps.pin(tab, "Fan", 11, 15)
  tab.click("Reed")
  tab.click("Leave the game")
  tab.click("Stay")
  expect round(tab) == "Round 2 of 8"
  tab.click("Leave the game")
  tab.click("Leave")
  tab.click("Begin the eclipse")
  expect round(tab) == "Round 1 of 8" and tab.is_disabled("Pin")
}

test "a hint for a mouse or a finger shows just while a cutout is held" {
  set_time_limit(2m)
  (has_touch_screen, hint) = each(
    (false, "Click the sun to pin it. R or a right click turns, and F flips."),
    (true, "Slide on the sun, then press Pin."),
  )

  tab = steps.open_saved(samples.hare_game, [], has_touch_screen: has_touch_screen)
  expect tab.count(css(".hint span")) == 0
  if has_touch_screen { tab.tap("Fan") } else { tab.click("Fan") }
  expect tab.texts(css(".hint span")) == [hint]
  if has_touch_screen { tab.tap("Pin") } else { tab.click("Pin") }
  expect round(tab) == "Round 2 of 8" and tab.count(css(".hint span")) == 0
}

test "muting is remembered" {
  tab = open_game()
  tab.click("Mute")
  tab.reload()
  tab.click("Unmute")
  expect tab.is_visible("Mute")
}

test "on a small phone, a tap near the top of the sun aims there" {
  set_time_limit(3m)
  (width, height, x, y, scores) = each(
    (320, 568, 16, 1, "−2, 27, 26"),
    (568, 320, 12, 0, "−4, 27, 26"),
    (360, 640, 17, 0, "1, 27, 26"),
  )

  tab = steps.open_saved(samples.hare_game, [], has_touch_screen: true)
  tab.resize(width, height)
  tab.tap("Fan")
  steps.tap_cell(tab, x, y)
  expect not tab.is_visible(role(:dialog))
  tab.tap("Pin")
  expect steps.scores(tab) == scores
}

test "in any window, the buttons are full size and clear of the grid, whose cells a tap reaches" {
  set_time_limit(5m)
  has_touch_screen = each(true, false)
  tab = steps.open_saved(samples.hare_game, [], has_touch_screen: has_touch_screen)
  tab.press("1")
  var dice = random.new(1)
  var windows: List<(Int, Int)> = [(320, 568), (568, 320), (360, 640), (844, 390), (1000, 352)]
  for _ in 0..10 {
    windows.push((320 + dice.below(500), 568 + dice.below(300)))
    windows.push((568 + dice.below(800), 320 + dice.below(300)))
  }

  least_size = if has_touch_screen { 44.0 } else { 32.0 }
  for (width, height) in windows {
    Log.line("{width} by {height}")
    tab.resize(width, height)
    square = tab.bounding_box(steps.sun())
    expect square.width >= 150.0
    for button in tab.bounding_boxes(css("header button")) {
      expect min(button.width, button.height) >= least_size

      // A box's edges are rounded to a 64th of a pixel.
      expect 0.0 <= button.y and button.y + button.height <= square.y + 0.1
    }

    // The step fails if anything else is in the way.
    for (x, y) in [(dice.below(25), 0), (0, dice.below(25)), (24, dice.below(25)), (12, 24)] {
      steps.tap_cell(tab, x, y)
    }
  }
}
