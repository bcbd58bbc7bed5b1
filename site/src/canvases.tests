// Reads the suns back from their pixels.
import test_tabs { BrowserTab, TestColor, css }

// A canvas is this many cells wide, with a margin on each side of the grid. These aren't taken from
// stage_picture.stet, so that a slip there shows.
const cells_across = 39.0
const margin = 7.0

// A puppeteer's sun, at the size that it has now.
pub type Canvas { tab: BrowserTab, target: Text, pixels_per_cell: F64 }

pub fn Canvas.new(tab: BrowserTab, who: Str) -> Canvas {
  target = css(".{who} .shadows")
  Canvas { tab, target, pixels_per_cell: tab.bounding_box(target).width / cells_across }
}

// The point is measured in cells, from the grid's top left corner.
pub fn Canvas.color_at(self, x: F64, y: F64) -> TestColor {
  @tab.color_at(@target, (x + margin) * @pixels_per_cell, (y + margin) * @pixels_per_cell)
}

// Reads part of a row of a sun. "." is sunlight, "o" the bare request, "#" a match, "x" a spill,
// "+" and "-" the held cutout's gains and losses, "~" its paper over a match, and "m" a cell that
// the moon shows through.
pub fn read_row(tab: BrowserTab, who: Str, row: Int, from: Int, to: Int) -> Text {
  canvas = Canvas(tab, who)
  var marks = ""
  for column in from..=to {
    // This is off the middle of the cell, to miss any pin, dot or mark.
    color = canvas.color_at(F64(column) + 0.22, F64(row) + 0.22)
    marks.add(if color.a < 200 { "m" } else { mark_for_color(color.r, color.g, color.b) })
  }

  marks
}

table mark_for_color(red: Int, green: Int, blue: Int) -> Str {
  200..=255 | 175..=255 | 100..=255 => "."
  200..=255 | 130..=174 | 50..=99   => "o"
  15..=40   | 5..=25    | 25..=48   => "#"
  125..=155 | 20..=45   | 50..=80   => "x"
  10..=50   | 85..=120  | 70..=110  => "+"
  195..=225 | 40..=75   | 65..=100  => "-"
  75..=105  | 65..=100  | 105..=135 => "~"
  _         | _         | _         => "?"
}

// Reads a note's pieces by their marks: "/" for stripes, "*" for a diamond, and "X" for both.
pub fn read_marks(tab: BrowserTab, who: Str, row: Int, from: Int, to: Int) -> Text {
  canvas = Canvas(tab, who)
  var marks = ""
  for column in from..=to {
    (x, y) = (F64(column), F64(row))
    ground = canvas.color_at(x + 0.72, y + 0.28)
    is_tinted = ground.g > ground.r
    has_stripe = is_tinted and canvas.color_at(x + 0.25, y + 0.25).r > ground.r + 40
    has_diamond = is_tinted and canvas.color_at(x + 0.5, y + 0.5).r > ground.r + 100
    marks.add(mark_for_pattern(has_stripe, has_diamond))
  }

  marks
}

table mark_for_pattern(has_stripe: Bool, has_diamond: Bool) -> Str {
  true  | true  => "X"
  true  | false => "/"
  false | true  => "*"
  false | false => "."
}

// Whether a bare cell of your sun is darker in the middle than sunlight is.
pub fn has_dot(tab: BrowserTab, x: Int, y: Int) -> Bool {
  Canvas(tab, "you").color_at(F64(x) + 0.5, F64(y) + 0.5).r < 220
}

// How wide a bare cell's dot is, in twentieths of the cell.
pub fn dot_width(tab: BrowserTab, x: Int, y: Int) -> Int {
  canvas = Canvas(tab, "you")
  places = List.filled_by(17, i => F64(x) + 0.1 + F64(i) / 20.0)
  places.count(across => canvas.color_at(across, F64(y) + 0.5).r < 220)
}
