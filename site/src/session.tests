import test_tabs { BrowserTab, css, open_tab, role }
import ./cutouts { Piece }
import ./game
import ./samples { hare_game, losing_pieces, ship_win, winning_pieces }
import ./steps { is_practice, note_lines, practice, round, scores }

with test_tabs

const no_stars: List<Text> = ["☆☆☆", "☆☆☆", "☆☆☆"]

// Plays the last round on the page, so that a win earns its star.
fn finish_real_game(pieces: [Piece]) -> BrowserTab {
  tab = steps.open_saved(hare_game, pieces[..7])
  steps.pin_piece(tab, pieces[7])
  tab
}

fn stars_after_play_again(tab: BrowserTab) -> List<Text> {
  steps.play_again(tab)
  tab.texts(css(".stars"))
}

test "a practice has its own results and notes, and one from those still goes back to my game" {
  set_time_limit(3m)
  tab = finish_real_game(winning_pieces)
  expect not is_practice(tab) and not tab.is_visible("Practice from here")
  practice(tab, 6)
  expect is_practice(tab) and round(tab) == "Round 6 of 8" and scores(tab) == "82, 92, 82"
  expect tab.texts(css(".name")) == ["Ribbon", "Key", "Leaf", "Comb"]
  expect tab.count(css("[aria-pressed=true]")) == 0 and note_lines(tab).is_empty()

  for piece in samples.better_ending { steps.pin_piece(tab, piece) }
  expect is_practice(tab) and scores(tab) == "117, 102, 101"
  expect tab.texts(css(".results li")).has("111 scored in your real game")
  expect note_lines(tab)[..5] == samples.winning_notes[..5]
  expect note_lines(tab)[5..8].all(line => line.contains("| mine | 0 |"))
  expect note_lines(tab)[8] == "Total | | | 31.75 | +117"

  practice(tab, 8)
  expect tab.texts(css(".you .score")) == ["112"]
  tab.click("Back to my game")
  tab.click("Stay")
  expect round(tab) == "Round 8 of 8"
  tab.click("Flag")
  tab.click("Back to my game")
  tab.click("Leave")
  expect not is_practice(tab) and scores(tab) == "111, 103, 101"
  expect note_lines(tab) == samples.winning_notes and tab.count(css(".results li")) == 3
  expect tab.count(css(".hint span")) == 0
  expect stars_after_play_again(tab) == ["★☆☆", "☆☆☆", "☆☆☆"]
}

test "a practice that wins earns no star, and it and the real game outlast reloads" {
  set_time_limit(3m)
  tab = finish_real_game(losing_pieces)
  expect note_lines(tab)[7] == "8 | Key −10 | Key +8 | 18 | −10"
  practice(tab, 8)
  tab.reload()
  expect is_practice(tab) and round(tab) == "Round 8 of 8"
  steps.pin(tab, "Key", 8, 18)
  expect scores(tab) == "111, 103, 101"
  expect tab.texts(css(".results li")).has("94 scored in your real game")
  tab.reload()
  expect is_practice(tab) and scores(tab) == "111, 103, 101"

  tab.type("Replay the eclipse", "2")
  tab.click("Shadows only")
  tab.click("Back to my game")
  expect not tab.is_visible(role(:dialog)) and scores(tab) == "94, 103, 101"
  expect not tab.is_checked("Shadows only")
  tab.reload()
  expect not is_practice(tab) and scores(tab) == "94, 103, 101"
  expect stars_after_play_again(tab) == no_stars
}

test "a friend's link asks before it replaces a practice, and its game is a real one" {
  set_time_limit(4m)
  tab = steps.open_saved(hare_game, losing_pieces)
  practice(tab, 1)
  tab.reload()
  expect is_practice(tab) and round(tab) == "Round 1 of 8"
  steps.pin(tab, "Wedge", 9, 5)
  tab.visit("/?deal=40&request=ship&rivals=apprentices")
  tab.click("Begin the eclipse")
  expect tab.is_visible("This practice and your real game will both be lost.")
  tab.click("Stay")
  expect is_practice(tab) and round(tab) == "Round 2 of 8"

  tab.visit("/?deal=40&request=ship&rivals=apprentices")
  tab.click("Begin the eclipse")
  tab.click("Leave")
  expect not is_practice(tab)
  for piece in game.rehearsal(ship_win).draft.pieces.you { steps.pin_piece(tab, piece) }
  expect not is_practice(tab) and stars_after_play_again(tab) == ["☆☆☆", "★★☆", "☆☆☆"]
}

test "Leave asks in a practice, and it and Play again forget the real game too" {
  set_time_limit(3m)
  tab = steps.open_saved(hare_game, losing_pieces)
  practice(tab, 8)
  if each(true, false) {
    tab.click("Leave the game")
    expect tab.is_visible("Leave your unfinished practice?")
    tab.click("Leave")
  } else {
    steps.pin(tab, "Key", 8, 18)
    expect stars_after_play_again(tab) == no_stars
  }

  tab.reload()
  tab.click("Begin the eclipse")
  expect not is_practice(tab) and round(tab) == "Round 1 of 8"
}

test "keys alone begin a practice, play it, practice again from further back, and return" {
  set_time_limit(3m)
  tab = steps.open_saved(hare_game, losing_pieces)
  tab.press_in("Note 8", "enter")
  for key in "tab enter 1 enter".words() { tab.press(key) }
  expect is_practice(tab) and tab.is_visible("The final shadows")
  tab.press_in("Note 7", "space")
  for key in "tab tab enter 1 enter".words() { tab.press(key) }
  expect tab.count(role(:img, "A hare on the sun, with 7 cutouts pinned")) == 3
  for key in "1 enter shift+tab enter".words() { tab.press(key) }
  expect not is_practice(tab) and scores(tab) == "94, 103, 101"
}

test "on a phone, a finger begins a practice, which can be played without scrolling" {
  set_time_limit(3m)
  tab = steps.open_saved(hare_game, losing_pieces)
  (width, height) = each((360, 640), (844, 390))
  tab.resize(width, height)
  tab.tap("Note 1")
  tab.tap("Practice from here")
  for target in ["Back to my game", "Pin", steps.sun()] {
    box = tab.bounding_box(target)
    expect box.y >= 0.0 and box.y + box.height <= F64(height)
  }
}
