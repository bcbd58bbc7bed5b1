import test_tabs { css, open_tab, role, wait }
import ./canvases { read_row }
import ./samples
import ./steps { open_game, plaque, round, scores }
import ./game

with test_tabs

test "a round can be played from the keyboard" {
  tab = open_game()
  for key in "5 right right right right right right right left down down down down up".words() {
    tab.press(key)
  }

  tab.press("enter")
  expect plaque(tab, "you") == "You 2 16 matched − 14 spilled"

  // The second pack has only eight cards.
  tab.press("9")
  expect tab.is_disabled("Pin")
}

test "the example in README.md goes as it says" {
  tab = open_game()
  tab.hover("Mute")
  for key in "5 left down down down".words() { tab.press(key) }
  expect tab.texts(css(".gain"))[0] == "+30 right now"
  tab.press("enter")
  expect round(tab) == "Round 2 of 8" and scores(tab) == "30, 27, 26"
  expect steps.expected_scores(tab) == "23.25, 26, 25.5"
}

test "the arrows stop a cutout at the grid's corner" {
  set_time_limit(2m)
  tab = open_game()
  tab.hover("Mute")
  for (key, times) in [("5", 1), ("left", 15), ("up", 15), ("right", 1), ("down", 12)] {
    for _ in 0..times { tab.press(key) }
  }

  tab.press("enter")
  expect steps.pinned(tab) == [samples.piece_at(:fan, 1, 12)] and scores(tab) == "−22, 27, 26"
}

test "Enter presses the button that has the focus, until an arrow gives that back to the sun" {
  tab = open_game()
  tab.hover("Mute")
  tab.press("5")
  tab.click("Turn")
  tab.press("enter")
  expect steps.pinned(tab).is_empty()
  tab.press("left")
  tab.press("enter")
  expect steps.pinned(tab) == [samples.piece_at(:fan, 11, 12, turns: 2)]
  expect scores(tab) == "20, 27, 26"
}

test "R turns, F flips, and Escape puts the cutout back" {
  tab = open_game()
  tab.press("5")
  tab.press("f")
  expect read_row(tab, "you", 9, 9, 15) == "...-++o"
  tab.press("r")
  expect read_row(tab, "you", 9, 9, 15) == ".---ooo"
  tab.press("escape")
  tab.press("enter")
  expect read_row(tab, "you", 9, 9, 15) == "....ooo" and round(tab) == "Round 1 of 8"
}

test "holding Enter on a card picks it up, and doesn't go on to pin it" {
  tab = open_game()
  tab.focus("Fan")
  tab.key_down("enter")
  tab.key_repeat("enter")
  tab.key_up("enter")
  expect round(tab) == "Round 1 of 8" and tab.texts(css("[aria-pressed=true] .name")) == ["Fan"]
  tab.press("enter")
  expect round(tab) == "Round 2 of 8"
}

test "what a request's stars mean can be read with the keyboard" {
  tab = open_tab("/")
  tab.set_frame_rate(1)
  tab.press_in("Teapot", "tab")
  wait(500ms)
  expect tab.texts(role(:tooltip)) == ["Your hare has yet to win"]
}

test "on every screen, whatever has a tooltip can be reached by Tab" {
  set_time_limit(2m)
  pieces = game.rehearsal(samples.ship_win).draft.pieces.you
  for tab in [open_tab("/"), open_game(), steps.open_saved(samples.ship_win, pieces)] {
    tips = ":is([data-tip], [title])"
    expect 0 < tab.count(css(tips)) == tab.count(css("{tips}:is(button:enabled, [tabindex='0'])"))
  }
}
