// Sample games that the tests share. Three scores are for you, Vesper and Moth.
import ./cutouts { Cutout, Piece, Pose, QuarterTurns }
import ./game { Setup }
import ./grid { Cell, Coordinate }

// If you play these as a rival would, you win the first and share the second with Moth.
pub const ship_win = Setup { deal: 40, request: :ship, skill: :apprentices }
pub const teapot_tie = Setup { deal: 999_999, request: :teapot, skill: :masters }

// In deal 3, the moon comes from the north west, and veers left and then right.
pub const hare_game = Setup { deal: 3, request: :hare, skill: :novices }

// In that game, these end 111, 103, 101. The figures that the tests expect of them came from a
// separate model of the rules.
pub const winning_pieces: List<Piece> = [
  piece_at(:wedge, 9, 5), piece_at(:fish, 14, 15), piece_at(:boot, 9, 19), piece_at(:bowl, 16, 11),
  piece_at(:ribbon, 10, 16), piece_at(:comb, 3, 17), piece_at(:crescent, 16, 18),
  piece_at(:key, 8, 18),
]

// And these end 94, 103, 101.
pub const losing_pieces: List<Piece> = winning_pieces[..7] + [piece_at(:key, 21, 15)]

// In place of the last three of either, these end 117, 102, 101.
pub const better_ending: List<Piece> = [
  piece_at(:comb, 5, 18, turns: 1),
  piece_at(:flag, 17, 20, turns: 3),
  piece_at(:flag, 2, 18),
]

// These end 85, 103, 101. The Wedge ends under the moon, and the Key hangs off the sun.
pub const spilling_pieces: List<Piece> = [
  piece_at(:wedge, 9, 5), piece_at(:fish, 14, 15), piece_at(:boot, 9, 19), piece_at(:bowl, 16, 10),
  piece_at(:ribbon, 10, 16), piece_at(:comb, 3, 17), piece_at(:crescent, 17, 19),
  piece_at(:key, 10, 23),
]

// In the deal of teapot_tie, these end 71, 94, 96. The last Bird is wholly off the sun.
pub const teapot_pieces: List<Piece> = [
  piece_at(:fan, 15, 10), piece_at(:cloud, 9, 10), piece_at(:bowl, 5, 13), piece_at(:leaf, 21, 11),
  piece_at(:comb, 0, 9), piece_at(:egg, 24, 13), piece_at(:bird, 10, 7), piece_at(:bird, 0, 0),
]

pub const winning_notes: List<Text> = [
  "1 | Wedge 0 | Fan +30 | 30 | 0",
  "2 | Fish +23 | mine | 0 | +23",
  "3 | Boot +19.75 | Boot +20 | 0.25 | +20",
  "4 | Bowl +20 | Bowl +21.5 | 1.5 | +20",
  "5 | Ribbon +16 | mine | 0 | +16",
  "6 | Comb +13 | Comb +16 | 3 | +13",
  "7 | Crescent +12 | Flag +14 | 2 | +12",
  "8 | Key +7 | Key +8 | 1 | +7",
  "Total | | | 37.75 | +111",
]

pub fn piece_at(
  cutout: Cutout,
  x: Coordinate,
  y: Coordinate,
  turns: QuarterTurns = 0,
  is_flipped: Bool = false,
) -> Piece {
  Piece { cutout, pose: Pose { turns, is_flipped }, pin: Cell { x, y } }
}
