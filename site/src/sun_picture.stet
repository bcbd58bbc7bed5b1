// The sun, the moon and the request. A unit is one cell, and the grid's corner is at the origin.
import browser
import ./eclipse { Moon }
import ./grid { Cell }
import ./lighting { Lighting }
import ./paint { Pen }

const radius = F64(grid.side) / 2.0

// Each has its place on the moon and its radius.
const craters = [
  (-8.2, -3.0, 1.5), (-5.0, 5.6, 2.3), (0.5, -7.6, 2.0), (7.4, 3.6, 1.9), (2.4, 8.8, 1.2),
  (6.8, -5.6, 1.1), (-0.8, 0.2, 3.0), (-4.9, -8.2, 0.8), (9.7, -1.2, 0.7), (-9.6, 2.2, 0.6),
  (6.2, 7.8, 0.6),
]

fn around_sun(pen: Pen, inner: F64, outer: F64, stops: [(F64, Str)]) -> CanvasGradient {
  gradient = pen.create_radial_gradient(radius, radius, inner, radius, radius, outer)
  for (place, color) in stops { gradient.add_color_stop(place, color) }
  gradient
}

pub fn draw_halo(pen: Pen, reach: F64) {
  pen.fill_style = around_sun(pen, radius - 0.6, radius + reach, [
    (0.0, "#ffb347"), (0.12, "#ffa24ad0"), (0.2, "#ff935870"), (0.5, "#ff806a24"),
    (1.0, "#ff707000"),
  ])
  paint.disc(pen, radius, radius, radius + reach)
}

// As in a real eclipse, the moon shows only against the sun and its glow.
pub fn draw_moon(pen: Pen, moon: Moon, reach: F64) {
  (x, y) = (radius + in_cells(moon.x), radius + in_cells(moon.y))
  pen.fill_style = around_sun(pen, radius + 0.5, radius + reach, [
    (0.0, "#2b2a58"), (0.35, "#2b2a58b0"), (1.0, "#2b2a5800"),
  ])

  // It's drawn a little large, to fill the corners of the cells that it hides.
  paint.disc(pen, x, y, in_cells(eclipse.moon_radius) + 0.7)
  pen.fill_style =
    around_sun(pen, radius - 2.0, radius + reach, [(0.0, "#1b194270"), (1.0, "#1b194200")])
  for (across, down, size) in craters { paint.disc(pen, x + across, y + down, size) }
}

fn in_cells(length: Int) -> F64 { F64(length) / F64(eclipse.units_per_cell) }

pub fn sunlight(pen: Pen) -> CanvasGradient {
  around_sun(pen, 0.0, radius, [(0.0, "#fffbe6"), (0.65, "#fff0b8"), (1.0, "#ffd982")])
}

pub fn draw_sunlight(pen: Pen, request: [Cell]) {
  pen.fill_style = sunlight(pen)
  pen.fill_rect(0, 0, grid.side, grid.side)
  pen.fill_style = "#f7a440"
  pen.fill(paint.squares(request))

  pen.fill_style = "#a8501a24"
  for line in 1..grid.side {
    pen.fill_rect(F64(line) - 0.025, 0, 0.05, grid.side)
    pen.fill_rect(0, F64(line) - 0.025, grid.side, 0.05)
  }
}

// The likelier the moon is to take a cell, the larger its dot.
pub fn draw_forecast(pen: Pen, lighting: Lighting) {
  pen.fill_style = "#5a4a9c78"
  for cell, risk in lighting.risks {
    if risk == 0.0 { continue }
    (x, y) = paint.middle_of(cell)
    paint.disc(pen, x, y, 0.05 + 0.27 * risk)
  }
}
