// Steps that the page tests share, and what they read of the page's text and its save.
import json { Json }
import test_tabs { BrowserTab, css, open_blank_tab, open_tab, wait }
import ./cutouts { Piece }
import ./draft { Puppeteer }
import ./game { Game, Setup }
import ./samples { hare_game, winning_pieces }

pub fn open_game() -> BrowserTab {
  Setup { deal, request, skill } = hare_game
  tab = open_tab("/?deal={deal}&request={request.name}&rivals={skill.name}")
  tab.set_frame_rate(4)
  tab.click("Begin the eclipse")
  tab
}

pub fn sun() -> Text { css("#sun") }

// How many pixels from the sun's edge the middle of a row or a column is.
pub fn pixels(tab: BrowserTab, place: Int) -> F64 {
  (F64(place) + 0.5) * tab.bounding_box(sun()).width / 25.0
}

pub fn aim(tab: BrowserTab, x: Int, y: Int) { tab.point_at(sun(), pixels(tab, x), pixels(tab, y)) }

// Moves the mouse a pixel from the middle of a cell.
pub fn tremble(tab: BrowserTab, x: Int, y: Int) {
  tab.point_at(sun(), pixels(tab, x) + 1.0, pixels(tab, y))
}

pub fn click_here(tab: BrowserTab) {
  tab.pointer_down()
  tab.pointer_up()
}

pub fn finger_down_on(tab: BrowserTab, x: Int, y: Int) {
  tab.finger_down(sun(), pixels(tab, x), pixels(tab, y))
}

pub fn slide_finger_to(tab: BrowserTab, x: Int, y: Int) {
  tab.finger_move(sun(), pixels(tab, x), pixels(tab, y))
}

pub fn tap_cell(tab: BrowserTab, x: Int, y: Int) {
  finger_down_on(tab, x, y)
  tab.finger_up()
}

pub fn pin(tab: BrowserTab, card: Str, x: Int, y: Int) {
  tab.click(card)
  aim(tab, x, y)
  click_here(tab)
}

pub fn pin_piece(tab: BrowserTab, piece: Piece) {
  tab.click(piece.cutout.title)
  if piece.pose.is_flipped { tab.click("Flip") }
  for _ in 0..piece.pose.turns { tab.click("Turn") }
  aim(tab, piece.pin.x, piece.pin.y)
  click_here(tab)
}

pub fn play_to_win(tab: BrowserTab) {
  for piece in winning_pieces[..4] { pin_piece(tab, piece) }
  expect tab.has_text(css(".news"), "comes back in round 8.")
  pin_piece(tab, winning_pieces[4])
  expect tab.has_text(css(".news"), "You won't see this pack again.")
  for piece in winning_pieces[5..] { pin_piece(tab, piece) }
}

// Pins the first card of each pack in the middle of the sun.
pub fn play_to_lose(tab: BrowserTab) {
  for _ in 0..8 {
    tab.click(css(".paper:first-child"))
    tab.click("Pin")
  }
}

// Opens a game in which you've pinned these already, which is quicker than playing them.
pub fn open_saved(setup: Setup, pieces: List<Piece>, has_touch_screen: Bool = false) -> BrowserTab {
  tab = open_blank_tab()
  if has_touch_screen { tab.add_touch_screen() }
  tab.visit("/")
  tab.set_frame_rate(4)
  tab.store(:tab, "game", "\{\"setup\":{json.encode(setup)},\"pieces\":{json.encode(pieces)}}")
  tab.reload()
  tab
}

// Opens the last round of a game that you've played as a rival would, with the piece to pin next.
pub fn open_last_round(setup: Setup) -> (BrowserTab, Piece) {
  pieces = game.rehearsal(setup).draft.pieces.you
  (open_saved(setup, pieces[..7]), pieces[7])
}

pub fn finish(setup: Setup) -> BrowserTab {
  (tab, last) = open_last_round(setup)
  pin_piece(tab, last)
  tab
}

// Results that have just opened don't take every press.
pub fn wait_out_first_second() { wait(1s) }

// After a scroll, Stet takes an instant tap in the same place for the rest of a double press.
pub fn wait_out_double_tap() { wait(1s) }

pub fn practice(tab: BrowserTab, from_round: Int) {
  wait_out_first_second()
  tab.click("Note {from_round}")
  tab.click("Practice from here")
}

pub fn play_again(tab: BrowserTab) {
  wait_out_first_second()
  tab.click("Play again")
}

pub fn round(tab: BrowserTab) -> Text { tab.texts(css("h1")).join("") }

pub fn is_practice(tab: BrowserTab) -> Bool {
  is_labeled = tab.texts(css(".practice strong")) == ["Practice"]
  expect is_labeled == tab.is_visible("Back to my game")
  is_labeled
}

// A plaque's score, with the cells that make it up.
pub fn plaque(tab: BrowserTab, who: Str) -> Text {
  tab.texts(css(".{who} .plaque :is(h2, .tally)")).join(" ")
}

// These two give the figures for you, Vesper and Moth.
pub fn scores(tab: BrowserTab) -> Text { figures(tab, "score") }

pub fn expected_scores(tab: BrowserTab) -> Text {
  figures(tab, "expected").replace(" expected", "")
}

fn figures(tab: BrowserTab, class: Str) -> Text {
  Puppeteer.all.flat_map(who => tab.texts(css(".{who.name} .{class}"))).join(", ")
}

// The eight notes, and then the total.
pub fn note_lines(tab: BrowserTab) -> List<Text> {
  tab.texts(css(".notebook td")).chunks(5).map(cells => cells.join(" | ").replace("  ", " "))
}

pub fn lucks(tab: BrowserTab) -> List<Text> { tab.texts(css(".luck")) }

data Save { pieces: List<Piece> }
Save is Json

// The pieces that you've pinned, as the tab has saved them.
pub fn pinned(tab: BrowserTab) -> List<Piece> {
  json.decode<Save>(tab.stored(:tab, "game") else "").pieces
}

// Expects the scores that the rules give this game, and your pack if there's a round to play.
pub fn expect_game(tab: BrowserTab, expected: Game) {
  for who in Puppeteer.all {
    expect tab.texts(css(".{who.name} .score")) == ["{expected.score(who)}".replace("-", "−")]
  }

  if not expected.draft.is_over() {
    expect tab.texts(css(".name")) == expected.draft.packs.you.map(cutout => "{cutout.title}")
  }
}

// Plays the first round, since the rivals' skill shows only in what they pin.
pub fn expect_begun(tab: BrowserTab, setup: Setup) {
  var expected = Game(setup)
  expect_game(tab, expected)
  piece = Piece { cutout: expected.draft.packs.you[0] }
  pin_piece(tab, piece)
  expected.play(piece)
  expect_game(tab, expected)
}
