import test_tabs { css, role }
import ./steps { open_game, round }

with test_tabs

test "keys that are pressed over the rules leave the held cutout alone" {
  tab = open_game()
  tab.click("Fan")
  tab.click("How to play")
  expect tab.is_visible(role(:dialog))
  tab.press("1")
  tab.press("escape")
  expect not tab.is_visible(role(:dialog))
  expect tab.texts(css("[aria-pressed=true] .name")) == ["Fan"]
}

test "the help explains what the results offer, and fits a phone" {
  set_time_limit(2m)
  tab = open_game()
  tab.resize(320, 568)
  tab.click("How to play")
  expect tab.texts(css(".help h3"))[3..] == ["Expected scores", "Notes", "Practice", "Shadows only"]
  expect tab.has_text(role(:dialog), "Scored is what each cutout came to in the final light")
  expect not tab.overflows_horizontally(role(:dialog))
  tab.click("On with the show")
  expect not tab.is_visible(role(:dialog))
}

test "leaving asks first, and the next game starts with an empty hand" {
  tab = open_game()
  steps.pin(tab, "Fan", 11, 15)
  tab.click("Reed")
  tab.click("Leave the game")
  tab.click("Stay")
  expect round(tab) == "Round 2 of 8"
  tab.click("Leave the game")
  tab.click("Leave")
  tab.click("Begin the eclipse")
  expect round(tab) == "Round 1 of 8" and tab.is_disabled("Pin")
}

test "muting is remembered" {
  tab = open_game()
  tab.click("Mute")
  tab.reload()
  tab.click("Unmute")
  expect tab.is_visible("Mute")
}

test "on a small phone, a tap near the top of the sun aims there" {
  set_time_limit(3m)
  (width, height, x, y, scores) = each(
    (320, 568, 16, 1, "−2, 27, 26"),
    (568, 320, 12, 0, "−4, 27, 26"),
    (360, 640, 17, 0, "1, 27, 26"),
  )

  tab = steps.open_saved(steps.hare_game, [], has_touch_screen: true)
  tab.resize(width, height)
  tab.tap("Fan")
  tab.finger_down(steps.sun(), steps.pixels(tab, x), steps.pixels(tab, y))
  tab.finger_up()
  expect not tab.is_visible(role(:dialog))
  tab.tap("Pin")
  expect steps.scores(tab) == scores
}
