// Canvas helpers that all the pictures share.
import browser
import math { tau }
import ./grid { Cell }

pub type Pen = CanvasRenderingContext2D

pub const ink = "#190f24"

// Keeps a canvas as sharp as the screen, at whatever size the style sheet gives it.
pub helper easel() {
  var canvas: HTMLCanvasElement? = none
  pub var size = (0.0, 0.0)

  pub fn mount(element: HTMLCanvasElement) {
    @canvas = element
    measure(element)
    ResizeObserver(_ => measure(element)).observe(element)
  }

  fn measure(element: HTMLCanvasElement) {
    @size = (F64(element.client_width), F64(element.client_height))
  }

  // Wipes the canvas, and returns a pen for which it's `units` wide.
  pub fn fresh_pen(units: F64) -> Pen? {
    element = try @canvas
    (width, height) = (device_pixels(@size.0), device_pixels(@size.1))
    if element.width != width { element.width = width }
    if element.height != height { element.height = height }
    pen = try element.get_context("2d")
    pen.reset()
    pen.scale(F64(width) / units, F64(width) / units)
    pen
  }
}

fn device_pixels(length: F64) -> Int { (length * window.device_pixel_ratio).to_int_clamped() }

pub fn disc(pen: Pen, x: F64, y: F64, radius: F64) {
  pen.begin_path()
  pen.arc(x, y, radius, 0, tau)
  pen.fill()
}

pub fn middle_of(cell: Cell) -> (F64, F64) { (F64(cell.x) + 0.5, F64(cell.y) + 0.5) }

// The squares share a path, so no seams show between them. Neighbors in a row share a rectangle,
// which is much quicker to paint.
pub fn squares(cells: [Cell]) -> Path2D {
  path = Path2D()
  var run = 0
  for i, cell in cells {
    run += 1
    if cells.get(i + 1) is some(next) and next.y == cell.y and next.x == cell.x + 1 { continue }
    path.rect(cell.x + 1 - run, cell.y, run, 1)
    run = 0
  }

  path
}

// Draws the edges that have one of the cells on just one side.
pub fn outline(pen: Pen, cells: [Cell], color: Str, width: F64) {
  inside = Set.of(cells)
  pen.begin_path()
  for cell in cells {
    (x, y) = middle_of(cell)
    for (across, down) in [(1, 0), (-1, 0), (0, 1), (0, -1)] {
      if grid.cell_at(cell.x + across, cell.y + down) is some(next) and inside.has(next) {
        continue
      }

      pen.move_to(x + F64(across + down) / 2.0, y + F64(down + across) / 2.0)
      pen.line_to(x + F64(across - down) / 2.0, y + F64(down - across) / 2.0)
    }
  }

  pen.stroke_style = color
  pen.line_width = width
  pen.line_cap = :round
  pen.stroke()
}
