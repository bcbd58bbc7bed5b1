import test_tabs { BrowserTab, css, wait }
import ./steps { teapot_tie }

with test_tabs

fn chosen(tab: BrowserTab) -> List<Text> { tab.texts(css(".menu [aria-pressed=true]")) }

fn leave(tab: BrowserTab) {
  tab.click("Leave the game")
  tab.click("Leave")
}

fn play_again(tab: BrowserTab) {
  wait(1s)
  tab.click("Play again")
}

test "after a reload, Play again offers the finished game's request and rivals" {
  set_time_limit(2m)
  tab = steps.finish(teapot_tie)
  tab.reload()
  play_again(tab)
  expect chosen(tab) == ["Teapot", "Masters"]
}

test "after a reload, Leave offers the unfinished game's request and rivals" {
  tab = steps.open_saved(teapot_tie, [])
  leave(tab)
  expect chosen(tab) == ["Teapot", "Masters"]
}

test "a friend's link offers its own request and rivals, until you stay with your game" {
  tab = steps.open_saved(teapot_tie, [])
  tab.visit("/?deal=40&request=ship&rivals=apprentices")
  expect chosen(tab) == ["Ship", "Apprentices"]
  tab.click("Begin the eclipse")
  tab.click("Stay")
  leave(tab)
  expect chosen(tab) == ["Teapot", "Masters"]
}
