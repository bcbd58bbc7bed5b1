// One puppeteer's sun, with their pieces pinned against it.
import browser
import ./cutouts { Piece }
import ./draft { Puppeteer }
import ./eclipse { Moon }
import ./figures
import ./grid
import ./grid { Cell }
import ./lighting { Lighting }
import ./notes { Note }
import ./paint { Pen }
import ./requests { Request }
import ./scoring
import ./sun_picture

// The canvas reaches this many cells past each side of the grid. theater.css places it to match.
const margin = 7.0
pub const width = F64(grid.side) + 2.0 * margin

pub data Scene {
  who: Puppeteer,
  request: Request,
  lighting: Lighting,
  pieces: List<Piece>,
  // This fades from 1 to 0 after the last piece is pinned.
  flash: F64,
  held: Piece?,
  note: Note?,
  is_shadows_only: Bool,
}

// The glow and the moon have a canvas of their own, so that they pass behind a neighbor's sun.
pub fn draw_glow(pen: Pen, moon: Moon) {
  pen.translate(margin, margin)
  sun_picture.draw_halo(pen, margin)
  sun_picture.draw_moon(pen, moon, margin)
}

pub fn draw(pen: Pen, scene: Scene) {
  pen.translate(margin, margin)
  if scene.is_shadows_only { draw_shadows_only(pen, scene) } else { draw_in_full(pen, scene) }
}

fn draw_shadows_only(pen: Pen, scene: Scene) {
  figures.draw_puppeteer(pen, scene.who)
  shadow = scoring.shadow_of(scene.pieces)
  lit = scene.lighting.risks.keys()

  // Neither is painted over the other, which would leave a hairline of light round the shadow.
  pen.fill_style = sun_picture.sunlight(pen)
  pen.fill(paint.squares(lit.filter(cell => not shadow.has(cell))))
  pen.fill_style = paint.ink
  pen.fill(paint.squares(lit.filter(cell => shadow.has(cell))))
}

fn draw_in_full(pen: Pen, scene: Scene) {
  request = scene.request.silhouette().keys()

  // What the moon has hidden lingers as a ghost, so the figure can still be recognized.
  pen.fill_style = "#8f8ad826"
  pen.fill(paint.squares(request))
  pen.fill_style = "#120d2a50"
  pen.fill(paint.squares(scoring.shadow_of(scene.pieces).keys()))
  paint.outline(pen, request, "#7673b8", 0.07)

  pins = scene.pieces.map(piece => piece.pin)
  figures.draw_rods(pen, pins, "#190f24b0")
  figures.draw_puppeteer(pen, scene.who)

  pen.save()
  pen.clip(paint.squares(scene.lighting.risks.keys()))
  sun_picture.draw_sunlight(pen, request)
  figures.draw_rods(pen, pins, "#190f2430")
  draw_shadow(pen, scene)
  paint.outline(pen, request, "#b8501c", 0.11)
  sun_picture.draw_forecast(pen, scene.lighting)
  for piece in scene.pieces { draw_pin(pen, piece) }
  pen.restore()

  if scene.pieces.last() is some(newest) { draw_flash(pen, newest, scene.flash) }
  if scene.held is some(piece) { draw_held(pen, piece, scene) }
  if scene.note is some(note) { draw_note(pen, note) }
}

fn draw_shadow(pen: Pen, scene: Scene) {
  shadow = scoring.shadow_of(scene.pieces)
  pen.fill_style = paint.ink
  pen.fill(paint.squares(shadow.keys()))
  pen.fill_style = "#8c1f3f"
  pen.fill(paint.squares(shadow.difference(scene.request.silhouette()).keys()))
  for piece in scene.pieces { paint.outline(pen, piece.cells(), "#c9a0ff2a", 0.06) }
}

fn draw_pin(pen: Pen, piece: Piece) {
  (x, y) = paint.middle_of(piece.pin)
  pen.fill_style = "#d9a441"
  paint.disc(pen, x, y, 0.22)
  pen.fill_style = "#fff3c9"
  paint.disc(pen, x - 0.06, y - 0.06, 0.08)
}

fn draw_flash(pen: Pen, piece: Piece, strength: F64) {
  (x, y) = paint.middle_of(piece.pin)
  pen.global_alpha = strength
  paint.outline(pen, piece.cells(), "#fffbe6", 0.3)
  pen.fill_style = "#fffbe670"
  paint.disc(pen, x, y, 6.0 - 5.5 * strength)
  pen.global_alpha = 1
}

// What a cell of the held cutout would do to the score. A mark says so as well as a color.
table Effect | color: Str  | mark: Str {
  earns      | "#0c5c55e6" | "M-.18 0 H.18 M0 -.18 V.18"
  costs      | "#cf2448e6" | "M-.18 0 H.18"
  idles      | "#77709cb0" | ""
}

fn effect_of(cell: Cell, scene: Scene, shadow: grid.Region) -> Effect {
  if shadow.has(cell) or not scene.lighting.risks.has(cell) { return :idles }
  if scene.request.silhouette().has(cell) { :earns } else { :costs }
}

fn draw_held(pen: Pen, piece: Piece, scene: Scene) {
  figures.draw_rods(pen, [piece.pin], paint.ink)
  paint.outline(pen, piece.cells(), "#190f2470", 0.36)
  shadow = scoring.shadow_of(scene.pieces)
  for effect in Effect.all {
    cells = piece.cells().filter(cell => effect_of(cell, scene, shadow) == effect)
    pen.fill_style = effect.color
    pen.fill(paint.squares(cells))
    draw_marks(pen, cells, effect.mark)
  }

  paint.outline(pen, piece.cells(), "#fffbe6", 0.12)
}

const stripes = "M-.5 0 L0 -.5 M0 .5 L.5 0"
const diamond = "M-.2 0 L0 -.2 L.2 0 L0 .2Z M-.1 0 H.1 M0 -.1 V.1"

// The two pieces often overlap, so each one's marks and edge go over both colors.
fn draw_note(pen: Pen, note: Note) {
  mine = note.mine.piece.cells()
  best: List<Cell> = if note.best == note.mine { [] } else { note.best.piece.cells() }
  pen.fill_style = "#2f5fe0c8"
  pen.fill(paint.squares(mine))
  pen.fill_style = "#0c7a55c8"
  pen.fill(paint.squares(best))

  draw_marks(pen, mine, stripes)
  draw_marks(pen, best, diamond)
  paint.outline(pen, best, paint.ink, 0.3)
  paint.outline(pen, mine, "#fffbe6", 0.14)
  pen.set_line_dash([0.15, 0.7, 0.15, 0.0])
  paint.outline(pen, best, "#fffbe6", 0.2)
  pen.set_line_dash([])
}

fn draw_marks(pen: Pen, cells: [Cell], mark: Str) {
  marks = Path2D()
  for cell in cells {
    (x, y) = paint.middle_of(cell)
    marks.add_path(Path2D(mark), e: x, f: y)
  }

  pen.stroke_style = "#ffffffd0"
  pen.line_width = 0.09
  pen.stroke(marks)
}
