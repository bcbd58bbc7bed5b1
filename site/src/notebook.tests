import test_tabs { BrowserTab, css, role }
import ./cutouts { Piece }
import ./game { Setup }
import ./samples { hare_game, piece_at, teapot_tie, winning_pieces }
import ./steps { lucks, note_lines, open_saved, scores }

with test_tabs

test "the results have a note for each round, and the moon's luck, and play has neither" {
  set_time_limit(2m)
  tab = open_saved(hare_game, winning_pieces[..7])
  expect note_lines(tab).is_empty() and lucks(tab).is_empty()
  steps.pin_piece(tab, winning_pieces[7])
  expect note_lines(tab) == samples.winning_notes
  expect lucks(tab) == ["The moon's luck after round 3 +0.25", "The moon's luck after round 6 0"]
  expect tab.is_visible("Your biggest miss was in round 1.")
  expect tab.count(role(:img, "Biggest miss")) == 1
  expect tab.texts(css("tr:has(.mark) td:first-child")) == ["1"]
}

test "a master's game misses nothing, and no round is marked" {
  set_time_limit(2m)
  tab = steps.finish(teapot_tie)
  expect scores(tab) == "96, 94, 96"
  expect tab.texts(css("tr:has(button) td:nth-child(2)")).map(mine => "{mine.cut(' ').1 else ""}")
    == ["+28.25", "+19.25", "+13.5", "+12", "+8", "+5", "+5", "+3"]
  expect note_lines(tab)[..8].all(line => line.contains("| mine | 0 |"))
  expect note_lines(tab)[8] == "Total | | | 0 | +96"
  expect lucks(tab) == ["The moon's luck after round 3 +5.5", "The moon's luck after round 6 −3.5"]
  expect tab.is_visible("You missed nothing.") and tab.count(role(:img, "Biggest miss")) == 0
}

// The table without its column for the best cutout.
fn my_lines(tab: BrowserTab) -> List<Text> {
  tab.texts(css(".notebook td:not(:nth-child(3))")).chunks(4).map(cells => cells.join(" | "))
}

const spilling_lines: List<Text> = [
  "1 | Wedge 0 | 30 | 0",
  "2 | Fish +23 | 0 | +23",
  "3 | Boot +19.75 | 0.25 | +20",
  "4 | Bowl +19 | 2.5 | +19",
  "5 | Ribbon +16 | 0 | +16",
  "6 | Comb +13 | 3 | +13",
  "7 | Crescent +7 | 7 | +7",
  "8 | Key −13 | 21 | −13",
  "Total |  | 63.75 | +85",
]

const teapot_lines: List<Text> = [
  "1 | Fan +27 | 1.25 | +25",
  "2 | Cloud +18 | 6 | +18",
  "3 | Bowl +13.25 | 0 | +18",
  "4 | Leaf +3.5 | 9 | +2",
  "5 | Comb +3 | 7 | +3",
  "6 | Egg +1.5 | 8.5 | +3",
  "7 | Bird +2 | 8 | +2",
  "8 | Bird 0 | 4 | 0",
  "Total |  | 43.75 | +71",
]

test "the notes say what each cutout scored, with a total, and a practice has its own figures" {
  set_time_limit(3m)
  tab = open_saved(hare_game, samples.spilling_pieces[..7])
  expect not tab.is_visible("Scored") and not tab.is_visible("Total")
  steps.pin_piece(tab, samples.spilling_pieces[7])
  expect tab.texts(css(".notebook th")) == ["Round", "Mine", "Best", "Missed", "Scored"]
  expect scores(tab) == "85, 103, 101" and my_lines(tab) == spilling_lines
  expect tab.texts(css("tr:has(.mark) td:first-child")) == ["1"]

  steps.practice(tab, 8)
  expect not tab.is_visible("Scored") and not tab.is_visible("Total")
  steps.pin(tab, "Key", 9, 11)
  practiced = spilling_lines[..7] + ["8 | Key +1 | 7 | +1", "Total |  | 49.75 | +99"]
  expect scores(tab) == "99, 103, 101" and my_lines(tab) == practiced
  tab.reload()
  expect my_lines(tab) == practiced
  tab.click("Back to my game")
  expect my_lines(tab) == spilling_lines
}

test "Scored is for the end of the game, whatever the replay shows, and Total can't be chosen" {
  set_time_limit(3m)
  tab = open_saved(teapot_tie, samples.teapot_pieces)
  expect scores(tab) == "71, 94, 96" and my_lines(tab) == teapot_lines
  expect lucks(tab) == ["The moon's luck after round 3 +6.75", "The moon's luck after round 6 −4"]

  tab.type("Replay the eclipse", "1")
  expect tab.texts(css(".you .score")) == ["30"] and my_lines(tab) == teapot_lines
  tab.click("Note 3")
  expect tab.is_visible("After round 2") and my_lines(tab) == teapot_lines
  tab.click("Shadows only")
  expect my_lines(tab) == teapot_lines
  tab.reload()
  expect my_lines(tab) == teapot_lines

  tab.type("Replay the eclipse", "1")
  tab.click(css("td", text: "Total"))
  tab.click(css("td", text: "+71"))
  expect tab.count(css("[aria-current=true]")) == 0 and tab.is_visible("After round 1")
  expect tab.count(css(".notebook td button")) == 8
}

fn expect_table_fits(tab: BrowserTab) {
  expect not tab.overflows_horizontally(css("html, .results, .notebook :has(> table), th, td"))
  panel = tab.bounding_box(css(".results"))
  table_box = tab.bounding_box(css("table"))
  expect table_box.x >= panel.x and table_box.x + table_box.width <= panel.x + panel.width
}

test "on a phone that's 320 wide, every column fits, and my sun is in view as I choose notes" {
  set_time_limit(3m)
  tab = open_saved(hare_game, samples.spilling_pieces, has_touch_screen: true)
  tab.set_reduced_motion(true)
  tab.resize(320, 568)
  expect_table_fits(tab)
  for round in [1, 8, 5] {
    steps.wait_out_double_tap()
    tab.tap("Note {round}")
    expect tab.texts(css("[aria-current=true]")) == ["{round}"]
    sun = tab.bounding_box(css(".you .stage"))
    expect sun.y >= 0.0 and sun.y + sun.height <= tab.bounding_box(css(".results")).y
    expect sun.width >= 150.0
    expect_table_fits(tab)
  }

  steps.wait_out_double_tap()
  tab.tap(css("td", text: "Total"))
  expect tab.texts(css("[aria-current=true]")) == ["5"]
}

// These notes have the longest name in both columns, and long figures by the mark and in the total.
const wide_game = Setup { deal: 60, request: :hare, skill: :novices }

const wide_pieces: List<Piece> = [
  piece_at(:flag, 18, 4, turns: 1),
  piece_at(:bell, 19, 19, is_flipped: true),
  piece_at(:crescent, 18, 13, turns: 3),
  piece_at(:comb, 22, 23, turns: 1, is_flipped: true),
  piece_at(:kite, 4, 6),
  piece_at(:ribbon, 0, 18, turns: 1),
  piece_at(:leaf, 22, 16, turns: 2),
  piece_at(:comb, 0, 12, turns: 2),
]

test "the widest notes fit too, under the sky or in the narrowest panel beside it" {
  set_time_limit(2m)
  tab = open_saved(wide_game, wide_pieces, has_touch_screen: each(true, false))
  expect note_lines(tab)[8].starts_with("Total | | | 207.25 |")
  for (width, height) in [(320, 568), (568, 320), (1024, 600), (1281, 600)] {
    tab.resize(width, height)
    expect_table_fits(tab)
  }
}
