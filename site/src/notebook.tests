import test_tabs { css, role }
import ./steps { hare_game, lucks, note_lines, open_saved, scores, teapot_tie, winning_pieces }

with test_tabs

test "the results have a note for each round, and the moon's luck, and play has neither" {
  set_time_limit(2m)
  tab = open_saved(hare_game, winning_pieces[..7])
  expect note_lines(tab).is_empty() and lucks(tab).is_empty()
  steps.pin_piece(tab, winning_pieces[7])
  expect note_lines(tab) == steps.winning_notes
  expect lucks(tab) == ["The moon's luck after round 3 +0.25", "The moon's luck after round 6 0"]
  expect tab.is_visible("Your biggest miss was in round 1.")
  expect tab.count(role(:img, "Biggest miss")) == 1
  expect tab.texts(css("tr:has(.mark) td:first-child")) == ["1"]
}

test "a master's game misses nothing, and no round is marked" {
  set_time_limit(2m)
  tab = steps.finish(teapot_tie)
  expect scores(tab) == "96, 94, 96"
  expect tab.texts(css("td:nth-child(2)")).map(mine => "{mine.cut(' ').1 else ""}")
    == ["+28.25", "+19.25", "+13.5", "+12", "+8", "+5", "+5", "+3"]
  expect note_lines(tab).all(line => line.ends_with("| mine | 0"))
  expect lucks(tab) == ["The moon's luck after round 3 +5.5", "The moon's luck after round 6 −3.5"]
  expect tab.is_visible("You missed nothing.") and tab.count(role(:img, "Biggest miss")) == 0
}
