import test_tabs { BrowserTab, css, open_tab, role, wait }
import ./canvases { read_row }
import ./grid { Coordinate }
import ./samples { ship_win, teapot_tie }
import ./steps { expected_scores, open_game, pin, plaque, scores }

with test_tabs

test "the moon moves on after a pick, and most of an early mistake vanishes under it" {
  tab = open_game()
  expect read_row(tab, "you", 6, 2, 13) == "m.........oo"
  pin(tab, "Wedge", 5, 6)
  expect plaque(tab, "you") == "You −9 0 matched − 9 spilled"
  pin(tab, "Reed", 14, 14)
  pin(tab, "Key", 8, 16)
  wait(2s)
  expect read_row(tab, "you", 6, 2, 13) == "mmmmmmm...oo"
  expect plaque(tab, "you") == "You 26 27 matched − 1 spilled"
}

test "the plaques give expected scores, in play and in the replay, but not after round 8" {
  set_time_limit(2m)
  figures: List<(Step, Text, Text)> = [
    (0, "0, 0, 0", "0, 0, 0"),
    (1, "−9, 27, 26", "0, 26, 25.5"),
    (2, "17, 52, 45", "23, 49.75, 44.5"),
    (6, "95, 99, 100", "92, 92, 92"),
    (8, "111, 103, 101", ""),
  ]

  tab = open_game()
  for (step, now, at_end) in figures {
    for piece in samples.winning_pieces[steps.pinned(tab).size..step] {
      steps.pin_piece(tab, piece)
    }

    expect scores(tab) == now and expected_scores(tab) == at_end
  }

  for (step, now, at_end) in figures {
    tab.type("Replay the eclipse", "{step}")
    expect scores(tab) == now and expected_scores(tab) == at_end
  }
}

test "each rival's sun shows their own pieces" {
  tab = open_game()
  pin(tab, "Wedge", 5, 6)
  wait(2s)
  expect read_row(tab, "you", 16, 4, 18) == "ooooooooooooooo"
  expect read_row(tab, "vesper", 16, 5, 17) == "oooo#######oo"
  expect read_row(tab, "moth", 16, 5, 17) == "oooo########o"
  expect tab.count(role(:img, "A pack of 8")) == 3
}

test "with reduced motion, the moon jumps" {
  tab = open_game()
  tab.set_reduced_motion(true)
  pin(tab, "Fan", 11, 15)
  expect read_row(tab, "you", 6, 2, 13) == "mmm.......oo"
}

test "the menu rehearses a game, and starts over for another request" {
  tab = open_tab("/")
  tab.set_frame_rate(1)
  wait(20s)
  expect tab.count(role(:img, "A hare on the sun, with 8 cutouts pinned")) == 3
  tab.click("Ship")
  expect tab.count(role(:img, "A ship on the sun, with 0 cutouts pinned")) == 3
}

test "a doomed cell has a dot, and a safe one has none" {
  tab = open_game()
  expect canvases.has_dot(tab, 7, 8) and not canvases.has_dot(tab, 21, 15)
}

test "the likelier the moon is to take a cell, the bigger its dot" {
  tab = open_game()

  // These cells go dark in none, one, two, three and all four of the endings.
  cells = [(21, 15), (3, 19), (2, 15), (2, 13), (7, 8)]
  widths = cells.map(((x, y)) => canvases.dot_width(tab, x, y))
  expect widths[0] == 0 and 0 < widths[1] < widths[2] < widths[3] < widths[4]
}

test "your pack goes to the left, since that's where Vesper stands" {
  tab = open_game()
  (width, height) = each((1280, 800), (360, 640), (844, 390))
  tab.resize(width, height)
  expect tab.bounding_box(css(".vesper .plaque")).x < tab.bounding_box(css(".moth .plaque")).x
}

// A row in the marks of `read_row`, worked out from the pieces and not from any picture's code.
fn plain_row(played: Game, who: Puppeteer, step: Step, y: Coordinate) -> Text {
  light = played.course.light(step)
  grid.cells
    .filter(cell => cell.y == y)
    .map(cell => {
      is_covered = played.draft.pieces.of(who)[..step].any(piece => piece.cells().has(cell))
      plain_mark(light.has(cell), is_covered, played.setup.request.silhouette().has(cell))
    })
    .join("")
}

table plain_mark(is_lit: Bool, is_covered: Bool, is_requested: Bool) -> Str {
  false | _     | _     => "m"
  true  | true  | true  => "#"
  true  | true  | false => "x"
  true  | false | true  => "o"
  true  | false | false => "."
}

fn expect_suns(tab: BrowserTab, played: Game, step: Step) {
  for who in Puppeteer.all {
    for y in 3..grid.side by 6 {
      expect read_row(tab, who.name, y, 0, 24) == plain_row(played, who, step, y)
    }
  }
}

test "each sun shows the cells that its score counts, at the end and in a replay" {
  set_time_limit(3m)
  setup = each(ship_win, teapot_tie)
  played = game.rehearsal(setup)
  tab = steps.open_saved(setup, played.draft.pieces.you)
  steps.expect_game(tab, played)
  expect_suns(tab, played, rounds)
  tab.type("Replay the eclipse", "3")
  wait(2s)
  expect_suns(tab, played, 3)
}

test "in a small window, a cutout can be pinned in the sun's top row" {
  tab = open_game()
  tab.resize(640, 360)
  pin(tab, "Fan", 12, 0)
  expect steps.round(tab) == "Round 2 of 8"
}

test "your sun still shows when a laptop's window is zoomed to 400%" {
  tab = open_game()
  tab.resize(320, 200)
  expect tab.bounding_box(css(".you .stage")).width >= 150.0
}

test "in any window, a cell is at least six pixels wide, and the pointer reaches the sun's edges" {
  set_time_limit(5m)
  tab = open_game()
  tab.click("Fan")
  for width in [320, 500, 520, 640, 900, 1400] {
    for height in [200, 330, 510, 900] {
      tab.resize(width, height)
      expect tab.bounding_box(css(".you .stage")).width >= 6.0 * F64(grid.side)
      expect not tab.overflows_horizontally(css("html"))

      // The step fails if anything else is in the way.
      for (x, y) in [(0, 0), (12, 0), (24, 0), (0, 24), (24, 24)] { steps.aim(tab, x, y) }
    }
  }
}
