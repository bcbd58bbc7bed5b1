import test_tabs { css, open_tab, role }
import ./samples { hare_game, losing_pieces, ship_win, teapot_tie }
import ./steps { open_game, pin, play_to_lose, play_to_win, round }

with test_tabs

test "a win is saved over a record that can't be read" {
  set_time_limit(2m)
  tab = steps.open_saved(hare_game, losing_pieces[..7])
  tab.store(:local, "record", `{"wins":7}`)
  tab.reload()
  pin(tab, "Key", 8, 18)
  steps.play_again(tab)
  expect tab.texts(css(".stars")) == ["★☆☆", "☆☆☆", "☆☆☆"]
  tab.reload()
  expect tab.texts(css(".stars")) == ["★☆☆", "☆☆☆", "☆☆☆"]
}

test "two tabs keep their own games, and share the star that one of them wins" {
  set_time_limit(2m)
  (first, second) = (open_game(), open_game())
  pin(second, "Fan", 11, 15)
  play_to_win(first)
  second.reload()
  expect round(second) == "Round 2 of 8"
  second.click("Leave the game")
  second.click("Leave")
  expect second.texts(css(".stars")) == ["★☆☆", "☆☆☆", "☆☆☆"]
}

test "a loss earns no star" {
  set_time_limit(2m)
  tab = open_game()
  play_to_lose(tab)
  expect open_tab("/").texts(css(".stars")) == ["☆☆☆", "☆☆☆", "☆☆☆"]
}

test "a win and a shared win, from two tabs, earn stars for their own requests and rivals" {
  set_time_limit(2m)
  (first, first_piece) = steps.open_last_round(ship_win)
  (second, second_piece) = steps.open_last_round(teapot_tie)
  menu = open_tab("/")
  expect menu.texts(css(".stars")) == ["☆☆☆", "☆☆☆", "☆☆☆"]
  steps.pin_piece(first, first_piece)
  steps.pin_piece(second, second_piece)
  expect first.is_visible("You cast the finest ship!")
  expect second.is_visible("You and Moth share the applause.")
  expect menu.texts(css(".stars")) == ["☆☆☆", "★★☆", "★★★"]
  expect menu.is_visible(role(:img, "Your hare has yet to win"))
  expect menu.is_visible(role(:img, "Your ship has won against apprentices"))
  expect menu.is_visible(role(:img, "Your teapot has won against masters"))
}

test "an easier win takes no star away, even one that another tab has only just saved" {
  set_time_limit(2m)
  (tab, last) = steps.open_last_round(ship_win)
  earlier = `{"wins":[{"request":"ship","skill":"novices"},{"request":"ship","skill":"masters"}]}`
  tab.store(:local, "record", earlier, is_heard: false)
  steps.pin_piece(tab, last)
  expect tab.is_visible("You cast the finest ship!")
  expect open_tab("/").texts(css(".stars")) == ["☆☆☆", "★★★", "☆☆☆"]
}

test "a tab whose win was refused by full storage goes on sharing wins with the others" {
  set_time_limit(2m)
  (tab, last) = steps.open_last_round(ship_win)
  tab.set_storage_full(true)
  steps.pin_piece(tab, last)
  expect tab.is_visible("Your changes couldn't be saved on this device.")
  tab.set_storage_full(false)
  _ = steps.finish(teapot_tie)
  steps.play_again(tab)
  expect tab.texts(css(".stars")) == ["☆☆☆", "★★☆", "★★★"]
  expect open_tab("/").texts(css(".stars")) == ["☆☆☆", "★★☆", "★★★"]
}

test "by the next menu, every tab's wins are saved, whichever came first and whatever was refused" {
  set_time_limit(5m)
  (is_full, is_heard, is_first) = (each(false, true), each(false, true), each(false, true))
  other_win = `{"wins":[{"request":"hare","skill":"masters"}]}`
  (tab, last) = steps.open_last_round(ship_win)
  if not is_first { tab.store(:local, "record", other_win, is_heard: is_heard) }
  tab.set_storage_full(is_full)
  steps.pin_piece(tab, last)
  tab.set_storage_full(false)
  if is_first {
    // The other tab adds to whatever has been saved.
    var theirs = json.decode<Record>(tab.stored(:local, "record") else "\{}")
    theirs.add(Win { request: :hare, skill: :masters })
    tab.store(:local, "record", json.encode(theirs), is_heard: is_heard)
  }

  steps.play_again(tab)
  saved = json.decode<Record>(tab.stored(:local, "record") else "")
  expect Request.all.map(request => saved.stars(request)) == [3, 2, 0]
}
