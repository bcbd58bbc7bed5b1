// Steps that the page tests share.
import json { Json }
import test_tabs { BrowserTab, css, open_blank_tab, open_tab }
import ./cutouts { Cutout, Piece, Pose, QuarterTurns }
import ./draft { Puppeteer }
import ./game { Game, Setup }
import ./grid { Cell, Coordinate }

// If you play these as a rival would, you win the first and share the second with Moth.
pub const ship_win = Setup { deal: 40, request: :ship, skill: :apprentices }
pub const teapot_tie = Setup { deal: 999_999, request: :teapot, skill: :masters }

pub const hare_game = Setup { deal: 3, request: :hare, skill: :novices }

// In that game, these end 111, 103, 101.
pub const winning_pieces: List<Piece> = [
  piece_at(:wedge, 9, 5), piece_at(:fish, 14, 15), piece_at(:boot, 9, 19), piece_at(:bowl, 16, 11),
  piece_at(:ribbon, 10, 16), piece_at(:comb, 3, 17), piece_at(:crescent, 16, 18),
  piece_at(:key, 8, 18),
]

// And these end 94, 103, 101.
pub const losing_pieces: List<Piece> = winning_pieces[..7] + [piece_at(:key, 21, 15)]

// In place of the last three of either, these end 117, 102, 101.
pub const better_ending: List<Piece> = [
  piece_at(:comb, 5, 18, turns: 1),
  piece_at(:flag, 17, 20, turns: 3),
  piece_at(:flag, 2, 18),
]

// These end 85, 103, 101. The Wedge ends under the moon, and the Key hangs off the sun.
pub const spilling_pieces: List<Piece> = [
  piece_at(:wedge, 9, 5), piece_at(:fish, 14, 15), piece_at(:boot, 9, 19), piece_at(:bowl, 16, 10),
  piece_at(:ribbon, 10, 16), piece_at(:comb, 3, 17), piece_at(:crescent, 17, 19),
  piece_at(:key, 10, 23),
]

// In the deal of teapot_tie, these end 71, 94, 96. The last Bird is wholly off the sun.
pub const teapot_pieces: List<Piece> = [
  piece_at(:fan, 15, 10), piece_at(:cloud, 9, 10), piece_at(:bowl, 5, 13), piece_at(:leaf, 21, 11),
  piece_at(:comb, 0, 9), piece_at(:egg, 24, 13), piece_at(:bird, 10, 7), piece_at(:bird, 0, 0),
]

pub const winning_notes: List<Text> = [
  "1 | Wedge 0 | Fan +30 | 30 | 0",
  "2 | Fish +23 | mine | 0 | +23",
  "3 | Boot +19.75 | Boot +20 | 0.25 | +20",
  "4 | Bowl +20 | Bowl +21.5 | 1.5 | +20",
  "5 | Ribbon +16 | mine | 0 | +16",
  "6 | Comb +13 | Comb +16 | 3 | +13",
  "7 | Crescent +12 | Flag +14 | 2 | +12",
  "8 | Key +7 | Key +8 | 1 | +7",
  "Total | | | 37.75 | +111",
]

pub fn piece_at(
  cutout: Cutout,
  x: Coordinate,
  y: Coordinate,
  turns: QuarterTurns = 0,
  is_flipped: Bool = false,
) -> Piece {
  Piece { cutout, pose: Pose { turns, is_flipped }, pin: Cell { x, y } }
}

// In deal 3, the moon comes from the north west, and veers left and then right.
pub fn open_game() -> BrowserTab {
  tab = open_tab("/?deal=3&request=hare&rivals=novices")
  tab.set_frame_rate(4)
  tab.click("Begin the eclipse")
  tab
}

pub fn sun() -> Text { css("#sun") }

// How many pixels from the sun's edge the middle of a row or a column is.
pub fn pixels(tab: BrowserTab, place: Int) -> F64 {
  (F64(place) + 0.5) * tab.bounding_box(sun()).width / 25.0
}

pub fn aim(tab: BrowserTab, x: Int, y: Int) { tab.point_at(sun(), pixels(tab, x), pixels(tab, y)) }

// Moves the mouse a pixel from the middle of a cell.
pub fn tremble(tab: BrowserTab, x: Int, y: Int) {
  tab.point_at(sun(), pixels(tab, x) + 1.0, pixels(tab, y))
}

pub fn click_here(tab: BrowserTab) {
  tab.pointer_down()
  tab.pointer_up()
}

pub fn pin(tab: BrowserTab, card: Str, x: Int, y: Int) {
  tab.click(card)
  aim(tab, x, y)
  click_here(tab)
}

pub fn pin_piece(tab: BrowserTab, piece: Piece) {
  tab.click(piece.cutout.title)
  if piece.pose.is_flipped { tab.click("Flip") }
  for _ in 0..piece.pose.turns { tab.click("Turn") }
  aim(tab, piece.pin.x, piece.pin.y)
  click_here(tab)
}

// Opens a game in which you've pinned these already, which is quicker than playing them.
pub fn open_saved(setup: Setup, pieces: List<Piece>, has_touch_screen: Bool = false) -> BrowserTab {
  tab = open_blank_tab()
  if has_touch_screen { tab.add_touch_screen() }
  tab.visit("/")
  tab.set_frame_rate(4)
  tab.store(:tab, "game", "\{\"setup\":{json.encode(setup)},\"pieces\":{json.encode(pieces)}}")
  tab.reload()
  tab
}

// Opens the last round of a game that you've played as a rival would, with the piece to pin next.
pub fn open_last_round(setup: Setup) -> (BrowserTab, Piece) {
  pieces = game.rehearsal(setup).draft.pieces.you
  (open_saved(setup, pieces[..7]), pieces[7])
}

pub fn finish(setup: Setup) -> BrowserTab {
  (tab, last) = open_last_round(setup)
  pin_piece(tab, last)
  tab
}

pub fn round(tab: BrowserTab) -> Text { tab.texts(css("h1")).join("") }

// A plaque's score, with the cells that make it up.
pub fn plaque(tab: BrowserTab, who: Str) -> Text {
  tab.texts(css(".{who} .plaque :is(h2, .tally)")).join(" ")
}

// These two give the figures for you, Vesper and Moth.
pub fn scores(tab: BrowserTab) -> Text { figures(tab, "score") }

pub fn expected_scores(tab: BrowserTab) -> Text {
  figures(tab, "expected").replace(" expected", "")
}

fn figures(tab: BrowserTab, class: Str) -> Text {
  Puppeteer.all.flat_map(who => tab.texts(css(".{who.name} .{class}"))).join(", ")
}

// The eight notes, and then the total.
pub fn note_lines(tab: BrowserTab) -> List<Text> {
  tab.texts(css(".notebook td")).chunks(5).map(cells => cells.join(" | ").replace("  ", " "))
}

pub fn lucks(tab: BrowserTab) -> List<Text> { tab.texts(css(".luck")) }

data Save { pieces: List<Piece> }
Save is Json

// The pieces that you've pinned, as the tab has saved them.
pub fn pinned(tab: BrowserTab) -> List<Piece> {
  json.decode<Save>(tab.stored(:tab, "game") else "").pieces
}

// Expects the scores that the rules give this game, and your pack if there's a round to play.
pub fn expect_game(tab: BrowserTab, expected: Game) {
  for who in Puppeteer.all {
    expect tab.texts(css(".{who.name} .score")) == ["{expected.score(who)}".replace("-", "−")]
  }

  if not expected.draft.is_over() {
    expect tab.texts(css(".name")) == expected.draft.packs.you.map(cutout => "{cutout.title}")
  }
}

// Plays the first round, since the rivals' skill shows only in what they pin.
pub fn expect_begun(tab: BrowserTab, setup: Setup) {
  var expected = Game(setup)
  expect_game(tab, expected)
  piece = Piece { cutout: expected.draft.packs.you[0] }
  pin_piece(tab, piece)
  expected.play(piece)
  expect_game(tab, expected)
}

// Reads part of a row of a sun from its pixels. "." is sunlight, "o" the bare request, "#" a match,
// "x" a spill, "+" and "-" the held cutout's gains and losses, "~" its paper over a match, and "m"
// a cell that the moon shows through.
pub fn read_row(tab: BrowserTab, who: Str, row: Int, from: Int, to: Int) -> Text {
  canvas = css(".{who} .shadows")
  cell = tab.bounding_box(canvas).width / 39.0
  var marks = ""
  for column in from..=to {
    // This is off the middle of the cell, to miss any pin, dot or mark.
    color = tab.color_at(canvas, (F64(column) + 7.22) * cell, (F64(row) + 7.22) * cell)
    marks.add(if color.a < 200 { "m" } else { mark_for(color.r, color.g, color.b) })
  }

  marks
}

table mark_for(red: Int, green: Int, blue: Int) -> Str {
  200..=255 | 175..=255 | 100..=255 => "."
  200..=255 | 130..=174 | 50..=99   => "o"
  15..=40   | 5..=25    | 25..=48   => "#"
  125..=155 | 20..=45   | 50..=80   => "x"
  10..=50   | 85..=120  | 70..=110  => "+"
  195..=225 | 40..=75   | 65..=100  => "-"
  75..=105  | 65..=100  | 105..=135 => "~"
  _         | _         | _         => "?"
}

// The figures that the tests expect of this game came from a separate model of the rules.
pub fn play_to_win(tab: BrowserTab) {
  pin(tab, "Wedge", 9, 5)
  pin(tab, "Fish", 14, 15)
  pin(tab, "Boot", 9, 19)
  pin(tab, "Bowl", 16, 11)
  expect tab.has_text(css(".news"), "comes back in round 8.")
  pin(tab, "Ribbon", 10, 16)
  expect tab.has_text(css(".news"), "You won't see this pack again.")
  pin(tab, "Comb", 3, 17)
  pin(tab, "Crescent", 16, 18)
  pin(tab, "Key", 8, 18)
}

// Pins the first card of each pack in the middle of the sun.
pub fn play_to_lose(tab: BrowserTab) {
  for _ in 0..8 {
    tab.click(css(".paper:first-child"))
    tab.click("Pin")
  }
}

// Whether a bare cell of your sun is darker in the middle than sunlight is.
pub fn has_dot(tab: BrowserTab, x: Int, y: Int) -> Bool {
  canvas = css(".you .shadows")
  cell = tab.bounding_box(canvas).width / 39.0
  tab.color_at(canvas, (F64(x) + 7.5) * cell, (F64(y) + 7.5) * cell).r < 220
}

// How wide a bare cell's dot is, in twentieths of the cell.
pub fn dot_width(tab: BrowserTab, x: Int, y: Int) -> Int {
  canvas = css(".you .shadows")
  cell = tab.bounding_box(canvas).width / 39.0
  places = List.filled_by(17, i => F64(x) + 7.1 + F64(i) / 20.0)
  places.count(across => tab.color_at(canvas, across * cell, (F64(y) + 7.5) * cell).r < 220)
}
