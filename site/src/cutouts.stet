// The paper shapes, and the ways that one can be held against the sun.
import json { Json }
import ./grid { Cell }

// A pattern lists its rows from the top, with a space between them.
pub table Cutout | title: Str | pattern: Str {
  arch           | "Arch"     | ".####. ###### ##..## ##..## ##..##"
  bell           | "Bell"     | "..#.. .###. .###. .###. #####"
  bird           | "Bird"     | "##...## .##.##. ..###.. ...#..."
  boot           | "Boot"     | "###... ###... ###... #####. ######"
  bottle         | "Bottle"   | ".#. .#. .#. ### ### ### ### ###"
  bowl           | "Bowl"     | "######## ######## .######. ..####.."
  cloud          | "Cloud"    | "...##... .#####.. ######## .#######"
  comb           | "Comb"     | "####### ####### #.#.#.#"
  crescent       | "Crescent" | "..### .##.. ##... ##... ##... .##.. ..###"
  egg            | "Egg"      | ".###. ##### ##### ##### .###."
  fan            | "Fan"      | "###... ####.. #####. ###### ###### ######"
  fish           | "Fish"     | "..###..# .####### ######## ..###..#"
  flag           | "Flag"     | "####. ##### ####. #.... #.... #...."
  heart          | "Heart"    | ".##.##. ####### ####### .#####. ..###.. ...#..."
  key            | "Key"      | "###..... #.###### ###..#.#"
  kite           | "Kite"     | "..#.. .###. ##### .###. .###. ..#.. ..#.."
  leaf           | "Leaf"     | "...### ..#### .####. .###.. #....."
  reed           | "Reed"     | "#. ## ## ## ## ## .#"
  ribbon         | "Ribbon"   | "###..... #####... ...##### .....###"
  wedge          | "Wedge"    | "#.... ##... ###.. ####. #####"
}

pub Cutout is Json

// Where a cell of paper is, measured from the cutout's pin.
pub data Offset { across: Int, down: Int }

const outlines: List<Set<Offset>> = Cutout.all.map(cutout => read_pattern(cutout.pattern))

// The pin goes through the paper that's nearest the middle, so a cutout turns on the spot.
fn read_pattern(pattern: Str) -> Set<Offset> {
  paper = grid.read_drawing(pattern.replace(" ", "\n")).keys()
  pin = paper.min_by(cell => paper.sum(other => squared_distance(cell, other)))
    else panic("a pattern has no paper")
  Set.of(paper.map(cell => Offset { across: cell.x - pin.x, down: cell.y - pin.y }))
}

fn squared_distance(a: Cell, b: Cell) -> Int { (a.x - b.x).pow(2) + (a.y - b.y).pow(2) }

pub type QuarterTurns = Int where 0 <= it < 4

// A cutout is flipped first, and then turned clockwise.
pub data Pose { turns: QuarterTurns = 0, is_flipped: Bool = false }
pub Pose is Json

pub fn Pose.turned(self) -> Pose { Pose { ..self, turns: (@turns + 1) % 4 } }

// Swaps left and right as they are seen now, however the cutout has been turned.
pub fn Pose.flipped(self) -> Pose {
  Pose { turns: (4 - @turns) % 4, is_flipped: not @is_flipped }
}

fn Pose.apply(self, offset: Offset) -> Offset {
  across = if @is_flipped { -offset.across } else { offset.across }
  down = offset.down
  match @turns {
    0 => Offset { across, down }
    1 => Offset { across: -down, down: across }
    2 => Offset { across: -across, down: -down }
    3 => Offset { across: down, down: -across }
  }
}

// A cutout in its place on the grid.
pub data Piece { cutout: Cutout, pose: Pose = Pose {}, pin: Cell = grid.center }
pub Piece is Json

pub fn Piece.cells(self) -> List<Cell> {
  claim grid.are_distinct(result)
  claim result.size <= grid.cells.size
  claim never panics

  outline = outlines[Int(@cutout)]
  var covered = List<Cell>()
  for offset in outline {
    // Different offsets land on different cells, so none that's still to come can repeat one.
    invariant grid.are_distinct(covered)
    invariant every later: Offset {
      if _rest.has(later) and @cell_under(later) is some(cell) { not covered.has(cell) }
    }

    if @cell_under(offset) is some(cell) { covered.push(cell) }
  }

  covered
}

// Paper that hangs off the grid covers nothing.
fn Piece.cell_under(self, offset: Offset) -> Cell? {
  posed = @pose.apply(offset)
  grid.cell_at(@pin.x + posed.across, @pin.y + posed.down)
}
