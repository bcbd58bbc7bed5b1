import test_tabs { BrowserTab, css, open_tab, wait }
import ./canvases { read_row }
import ./samples { ship_win, teapot_tie }
import ./steps { open_game, plaque, play_to_lose, play_to_win }

with test_tabs

test "a whole game ends with the right scores, and can be replayed" {
  set_time_limit(2m)
  tab = open_game()
  play_to_win(tab)
  expect tab.texts(css("h1")) == ["You cast the finest hare!"]
  expect tab.texts(css(".plaque")) == [
    "Vesper 103 111 matched − 8 spilled",
    "You 111 114 matched − 3 spilled",
    "Moth 101 112 matched − 11 spilled",
  ]
  expect tab.texts(css(".winner h2")) == ["You 111"] and tab.count(css(".crown")) == 1
  expect tab.texts(css(".results li")) == [
    "111 scored, out of a possible 151",
    "6 of your matches went under the moon",
    "12 of your spills went with them",
  ]

  tab.type("Replay the eclipse", "1")
  wait(2s)
  expect tab.is_visible("After round 1") and tab.count(css(".crown")) == 0
  expect plaque(tab, "you") == "You −9 3 matched − 12 spilled"
  expect read_row(tab, "you", 6, 2, 13) == "mmm...xxxx#o"
}

test "a careless game is lost, and a friend can be dealt the same one" {
  set_time_limit(2m)
  tab = open_game()
  play_to_lose(tab)
  expect tab.is_disabled("Play again")
  steps.wait_out_first_second()
  expect tab.has_text(css("h1"), "cast the finest hare.") and tab.count(css(".you.winner")) == 0
  tab.click("Challenge a friend to this deal")
  expect (tab.copied() else "").ends_with("/?deal=3&request=hare&rivals=novices")

  tab.type("Replay the eclipse", "2")
  tab.click("Play again")
  tab.click("Begin the eclipse")
  play_to_lose(tab)
  expect tab.is_visible("The final shadows") and not tab.has_text(css(".results"), "Deal 3,")
}

test "the link for a friend names the game that was played, and starts it in their browser" {
  set_time_limit(2m)
  (setup, address) = each(
    (ship_win, "/?deal=40&request=ship&rivals=apprentices"),
    (teapot_tie, "/?deal=999999&request=teapot&rivals=masters"),
  )

  tab = steps.finish(setup)
  steps.wait_out_first_second()
  tab.click("Challenge a friend to this deal")
  link = tab.copied() else ""
  expect link.starts_with("http") and link.ends_with(address)

  friend = open_tab(address, browser: "friend")
  friend.click("Begin the eclipse")
  steps.expect_begun(friend, setup)
}

test "a shared win crowns both winners, and the verdict outlasts a reload" {
  set_time_limit(2m)
  tab = steps.finish(teapot_tie)
  tab.reload()
  expect tab.texts(css("h1")) == ["You and Moth share the applause."]
  expect tab.has_text(css(".results"), "Deal 999999, against masters")
  expect tab.texts(css(".plaque h2")) == ["Vesper 94", "You 96", "Moth 96"]
  expect tab.texts(css(".winner h2")) == ["You 96", "Moth 96"] and tab.count(css(".crown")) == 2

  // The cutout that's left in your pack can't be picked up.
  tab.press("1")
  expect tab.count(css(".hint span")) == 0
}

fn expect_play_again_in_view(tab: BrowserTab, width: Int, height: Int) {
  panel = tab.bounding_box(css(".results"))
  button = tab.bounding_box("Play again")
  expect button.x >= 0.0 and button.x + button.width <= F64(width)
  expect button.y >= panel.y
    and button.y + button.height <= min(panel.y + panel.height, F64(height))
}

test "all of Play again is in view when the results open, after a game or a practice" {
  set_time_limit(4m)
  (width, height) = each((360, 640), (390, 750), (1366, 650))
  tab = steps.open_saved(
    samples.hare_game,
    samples.spilling_pieces[..7],
    has_touch_screen: width < 400,
  )
  tab.resize(width, height)
  steps.pin(tab, "Key", 10, 23)
  expect_play_again_in_view(tab, width, height)

  steps.practice(tab, 8)
  steps.pin(tab, "Key", 9, 11)
  expect steps.scores(tab) == "99, 103, 101"
  expect_play_again_in_view(tab, width, height)
  steps.wait_out_first_second()
  tab.click("Back to my game")
  expect_play_again_in_view(tab, width, height)
}

test "Play again is in view under a practice's long verdict, in the shortest panels" {
  set_time_limit(3m)
  (tab, last) = steps.open_last_round(teapot_tie)
  steps.pin_piece(tab, last)
  steps.practice(tab, 8)
  steps.pin_piece(tab, last)
  expect tab.texts(css("h1")) == ["You and Moth share the applause."]
  for (width, height) in [(360, 640), (400, 640), (640, 640), (641, 640), (640, 360)] {
    tab.resize(width, height)
    expect_play_again_in_view(tab, width, height)
  }
}
