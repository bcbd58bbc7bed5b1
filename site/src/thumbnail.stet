import browser
import ./grid { Cell }
import ./paint { Pen }

// A small picture of a shape, in the middle of a square that's `span` cells wide.
pub view Thumbnail(cells: List<Cell>, span: F64) {
  live easel = paint.easel()

  task redraw {
    restart on cells, @easel.size

    pen = @easel.fresh_pen(span) else return
    draw(pen, cells, span)
  }

  <canvas class="thumbnail" aria-hidden="true" on.mount={@easel.mount(element)}></canvas>
}

fn draw(pen: Pen, cells: [Cell], span: F64) {
  pen.translate(
    centering(cells.map(cell => cell.x), span),
    centering(cells.map(cell => cell.y), span),
  )
  pen.fill_style = paint.ink
  pen.fill(paint.squares(cells))
}

fn centering(places: [grid.Coordinate], span: F64) -> F64 {
  (span - F64((places.min() else 0) + (places.max() else 0) + 1)) / 2.0
}
