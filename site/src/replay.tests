import test_tabs { BrowserTab, TestColor, css, role }
import ./canvases { Canvas, read_marks, read_row }
import ./cutouts { Piece }
import ./draft { Puppeteer }
import ./game
import ./grid
import ./samples { hare_game, losing_pieces, winning_pieces }
import ./scoring
import ./steps { expected_scores, scores }

with test_tabs

fn open_results(pieces: List<Piece>) -> BrowserTab {
  tab = steps.open_saved(hare_game, pieces)
  tab.set_reduced_motion(true)
  tab
}

fn chosen_notes(tab: BrowserTab) -> List<Text> { tab.texts(css(".notebook [aria-current=true]")) }

test "a chosen note rewinds to its pick, and shows my piece and the best, until the slider moves" {
  set_time_limit(2m)
  tab = open_results(winning_pieces)
  expect chosen_notes(tab).is_empty()
  tab.click("Note 6")
  expect chosen_notes(tab) == ["6"] and tab.value("Replay the eclipse") == "5"
  expect tab.count(role(:img, "A hare on the sun, with 5 cutouts pinned")) == 3
  expect scores(tab) == "82, 92, 82" and expected_scores(tab) == "79, 87.5, 81.5"
  expect tab.texts(css(".legend p")) == ["Mine: Comb", "Best: Comb"]
  expect [15, 16, 17, 18, 21].map(row => read_marks(tab, "you", row, 0, 7))
    == ["....***.", "/////XX.", "////XXX.", "/././*X.", "....***."]
  expect read_marks(tab, "vesper", 17, 0, 7) == "........"

  tab.press_in("Replay the eclipse", "left")
  tab.press("right")
  expect chosen_notes(tab).is_empty() and tab.is_visible("After round 5")
  expect read_marks(tab, "you", 17, 0, 7) == "........"
}

test "keys choose a note, and a piece that was best is shown alone" {
  set_time_limit(2m)
  tab = open_results(winning_pieces)
  tab.press_in("Note 1", "tab")
  tab.press("enter")
  expect chosen_notes(tab) == ["2"] and tab.texts(css(".legend p")) == ["Mine was best"]
  expect [15, 16].map(row => read_marks(tab, "you", row, 9, 18)) == [".////////.", "...///../."]
}

test "on a phone, a finger chooses each note with my whole sun in view, even after a loss" {
  set_time_limit(3m)
  tab = open_results(losing_pieces)
  for (width, height) in [(360, 640), (320, 480), (844, 390)] {
    tab.resize(width, height)
    for round in [1, 5, 8] {
      steps.wait_out_double_tap()
      tab.tap("Note {round}")
      expect chosen_notes(tab) == ["{round}"]
      sun = tab.bounding_box(css(".you .stage"))
      expect sun.y >= 0.0 and sun.y + sun.height <= F64(height) and sun.width >= 150.0
      expect not tab.overflows_horizontally(css("html"))
    }
  }
}

test "Shadows only and a note each clear the other, and the switch outlasts the slider" {
  set_time_limit(2m)
  tab = open_results(winning_pieces)
  expect not tab.is_checked("Shadows only")
  tab.click("Note 6")
  tab.click("Shadows only")
  expect chosen_notes(tab).is_empty() and tab.is_visible("After round 5")
  expect read_marks(tab, "you", 17, 0, 7) == "........"

  // The first is a match, the second a spill, and the third a bare cell of the hare.
  tab.type("Replay the eclipse", "8")
  canvas = Canvas(tab, "you")
  expect canvas.color_at(2.5, 16.5) == canvas.color_at(3.5, 16.5)
  expect read_row(tab, "you", 19, 11, 11) == "."
  tab.press_in("Shadows only", "space")
  expect read_row(tab, "you", 16, 2, 3) == "#x" and read_row(tab, "you", 19, 11, 11) == "o"

  tab.tap("Shadows only")
  expect tab.is_checked("Shadows only") and tab.is_visible("The final shadows")
  tab.click("Note 2")
  expect not tab.is_checked("Shadows only")
  expect tab.count(role(:img, "A hare on the sun, with 1 cutout pinned")) == 3
  expect read_marks(tab, "you", 15, 9, 18) == ".////////."
}

test "with Shadows only, each lit cell of each sun is plain, in its middle and at its edge" {
  set_time_limit(4m)
  played = game.replay(hare_game, winning_pieces) else panic("a piece was refused")
  tab = open_results(winning_pieces)
  tab.click("Shadows only")
  for step in [2, 8] {
    tab.type("Replay the eclipse", "{step}")
    light = played.course.light(step)
    for who in Puppeteer.all {
      canvas = Canvas(tab, who.name)
      shadow = scoring.shadow_of(played.draft.pieces.of(who)[..step])
      for cell in light.keys().filter(cell => cell.y is 15 | 16) {
        (x, y) = (F64(cell.x), F64(cell.y) + 0.5)
        expect is_plain(canvas.color_at(x + 0.5, y), shadow.has(cell))
        left = grid.cell_at(cell.x - 1, cell.y) else continue
        if light.has(left) and shadow.has(left) == shadow.has(cell) {
          expect is_plain(canvas.color_at(x, y), shadow.has(cell))
        }
      }
    }
  }
}

fn is_plain(color: TestColor, is_covered: Bool) -> Bool {
  if is_covered {
    (color.r, color.g, color.b) == (25, 15, 36)
  } else {
    color.r >= 254 and color.g >= 215
  }
}
