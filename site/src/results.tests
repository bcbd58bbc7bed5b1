import test_tabs { css, wait }
import ./steps { open_game, plaque, play_to_lose, play_to_win, read_row }

with test_tabs

test "a whole game ends with the right scores, and can be replayed" {
  set_time_limit(2m)
  tab = open_game()
  play_to_win(tab)
  expect tab.texts(css("h1")) == ["You cast the finest hare!"]
  expect tab.texts(css(".plaque")) == [
    "Vesper 103 111 matched − 8 spilled",
    "You 111 114 matched − 3 spilled",
    "Moth 101 112 matched − 11 spilled",
  ]
  expect tab.texts(css(".winner h2")) == ["You 111"] and tab.count(css(".crown")) == 1
  expect tab.texts(css(".results li")) == [
    "111 scored, out of a possible 151",
    "6 of your matches went under the moon",
    "12 of your spills went with them",
  ]

  tab.type("Replay the eclipse", "1")
  wait(2s)
  expect tab.is_visible("After round 1") and tab.count(css(".crown")) == 0
  expect plaque(tab, "you") == "You −9 3 matched − 12 spilled"
  expect read_row(tab, "you", 6, 2, 13) == "mmm...xxxx#o"
}

test "a careless game is lost, and a friend can be dealt the same one" {
  set_time_limit(2m)
  tab = open_game()
  play_to_lose(tab)
  expect tab.is_disabled("Play again")
  wait(1s)
  expect tab.has_text(css("h1"), "cast the finest hare.") and tab.count(css(".you.winner")) == 0
  tab.click("Challenge a friend to this deal")
  expect (tab.copied() else "").ends_with("/?deal=3&request=hare&rivals=novices")

  tab.type("Replay the eclipse", "2")
  tab.click("Play again")
  tab.click("Begin the eclipse")
  play_to_lose(tab)
  expect tab.is_visible("The final shadows") and not tab.has_text(css(".results"), "Deal 3,")
}
