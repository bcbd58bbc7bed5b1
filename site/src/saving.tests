import test_tabs { css, open_tab, role }
import ./samples { hare_game, losing_pieces, ship_win }
import ./steps { open_game, pin, round }

with test_tabs

test "a reload goes on with the same game, until it's left" {
  set_time_limit(2m)
  tab = open_game()
  tab.click("Leaf")
  tab.click("Flip")
  tab.click("Pin")
  pin(tab, "Reed", 14, 14)
  before = tab.screen()
  tab.reload()
  expect tab.screen() == before and round(tab) == "Round 3 of 8"
  tab.click("Leave the game")
  tab.click("Leave")
  tab.reload()
  expect tab.is_visible("Begin the eclipse")
}

test "a save in today's format goes on being read" {
  tab = open_tab("/")
  setup = `{"deal":3,"request":"hare","skill":"novices"}`
  fan = `{"cutout":"fan","pose":{"turns":0,"is_flipped":false},"pin":{"x":18,"y":15}}`
  tab.store(:tab, "game", `{"setup":` + setup + `,"pieces":[` + fan + "]}")
  tab.reload()
  expect steps.plaque(tab, "you") == "You 2 16 matched − 14 spilled"
}

test "a game is written in today's format, and so is the setup of one that was left" {
  tab = open_game()
  setup = `{"deal":3,"request":"hare","skill":"novices"}`
  fan = `{"cutout":"fan","pose":{"turns":0,"is_flipped":false},"pin":{"x":18,"y":15}}`
  pin(tab, "Fan", 18, 15)
  expect tab.stored(:tab, "game") == `{"setup":` + setup + `,"pieces":[` + fan + "]}"
  tab.click("Leave the game")
  tab.click("Leave")
  expect tab.stored(:tab, "game") == `{"pieces":[],"last_setup":` + setup + "}"
}

test "a game outlasts a reload before its first pick" {
  tab = open_game()
  before = tab.screen()
  tab.reload()
  expect tab.screen() == before and round(tab) == "Round 1 of 8"
}

test "a game can still be played when nothing more can be saved" {
  tab = open_game()
  tab.set_storage_full(true)
  pin(tab, "Fan", 11, 15)
  expect round(tab) == "Round 2 of 8"
}

test "a challenge is shown in place of the saved game" {
  tab = open_game()
  tab.visit("/?deal=42&request=ship&rivals=masters")
  expect tab.is_visible("You've been challenged to deal 42.")
}

test "beginning a challenge asks before it replaces an unfinished game" {
  set_time_limit(2m)
  tab = open_game()
  pin(tab, "Fan", 11, 15)
  before = tab.screen()
  tab.visit("/?deal=40&request=ship&rivals=apprentices")
  tab.click("Begin the eclipse")
  expect tab.is_visible("Leave your unfinished eclipse?")
  tab.click("Stay")
  expect tab.screen() == before
  tab.reload()
  expect tab.screen() == before

  tab.visit("/?deal=40&request=ship&rivals=apprentices")
  tab.click("Begin the eclipse")
  tab.click("Leave")
  steps.expect_begun(tab, ship_win)
}

test "a challenge replaces a finished game without asking" {
  set_time_limit(2m)
  tab = steps.finish(ship_win)
  tab.visit("/?deal=3&request=hare&rivals=novices")
  tab.click("Begin the eclipse")
  expect round(tab) == "Round 1 of 8"
}

test "a save whose pick was never on offer is dropped" {
  tab = open_game()
  pin(tab, "Fan", 11, 15)
  tab.store(:tab, "game", (tab.stored(:tab, "game") else "").replace("fan", "egg"))
  tab.reload()
  expect tab.is_visible("Begin the eclipse")
}

test "a save with an unknown cutout is dropped, and the next game begins with no question" {
  tab = steps.open_saved(hare_game, losing_pieces[..3])
  tab.store(:tab, "game", (tab.stored(:tab, "game") else "").replace("boot", "dragon"))
  tab.reload()
  tab.click("Begin the eclipse")
  expect not tab.is_visible(role(:dialog)) and round(tab) == "Round 1 of 8"
}

test "a saved practice that can't be read is dropped, and the real game opens without it" {
  set_time_limit(2m)
  tab = steps.open_saved(hare_game, losing_pieces)
  real_game = (tab.stored(:tab, "game") else "").strip_suffix("}") else ""
  damaged = each(`[{"cutout":"dragon"}]`, "7")
  tab.store(:tab, "game", real_game + `,"practice_pieces":` + damaged + "}")
  tab.reload()
  expect not tab.is_visible("Begin the eclipse") and not tab.is_visible("Back to my game")
  expect steps.scores(tab) == "94, 103, 101" and tab.is_visible("Play again")
}

test "a save that's cut off in its practice opens, and a new practice is saved over it" {
  set_time_limit(3m)
  tab = steps.open_saved(hare_game, losing_pieces)
  real_game = (tab.stored(:tab, "game") else "").strip_suffix("}") else ""
  tab.store(:tab, "game", real_game + `,"practice_pieces":[{"cut`)
  tab.reload()
  expect not steps.is_practice(tab) and steps.scores(tab) == "94, 103, 101"
  steps.practice(tab, 8)
  tab.reload()
  expect steps.is_practice(tab) and round(tab) == "Round 8 of 8"
  expect steps.scores(tab) == "107, 108, 106"
  pin(tab, "Key", 8, 18)
  expect steps.scores(tab) == "111, 103, 101"
  expect tab.texts(css(".results li")).has("94 scored in your real game")
}
