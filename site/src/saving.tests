import test_tabs { css, open_tab }
import ./steps { open_game, pin, play_to_lose, play_to_win, round }

with test_tabs

test "a reload goes on with the same game, until it's left" {
  tab = open_game()
  tab.click("Leaf")
  tab.click("Flip")
  tab.click("Pin")
  pin(tab, "Reed", 14, 14)
  before = tab.screen()
  tab.reload()
  expect tab.screen() == before and round(tab) == "Round 3 of 8"
  tab.click("Leave the game")
  tab.click("Leave")
  tab.reload()
  expect tab.is_visible("Begin the eclipse")
}

test "a challenge is shown in place of the saved game" {
  tab = open_game()
  tab.visit("/?deal=42&request=ship&rivals=masters")
  expect tab.is_visible("You've been challenged to deal 42.")
}

test "a save whose pick was never on offer is dropped" {
  tab = open_game()
  pin(tab, "Fan", 11, 15)
  tab.store(:tab, "game", (tab.stored(:tab, "game") else "").replace("fan", "egg"))
  tab.reload()
  expect tab.is_visible("Begin the eclipse")
}

test "two tabs keep their own games, and share the star that one of them wins" {
  set_time_limit(2m)
  (first, second) = (open_game(), open_game())
  pin(second, "Fan", 11, 15)
  play_to_win(first)
  second.reload()
  expect round(second) == "Round 2 of 8"
  second.click("Leave the game")
  second.click("Leave")
  expect second.texts(css(".stars")) == ["★☆☆", "☆☆☆", "☆☆☆"]
}

test "a loss earns no star" {
  set_time_limit(2m)
  tab = open_game()
  play_to_lose(tab)
  expect open_tab("/").texts(css(".stars")) == ["☆☆☆", "☆☆☆", "☆☆☆"]
}
