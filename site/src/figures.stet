// The puppeteers, who stand under their suns. Their feet are at the origin, and a unit is a tenth
// of a cell.
import browser
import ./draft { Puppeteer }
import ./grid { Cell }
import ./paint { Pen }

const feet_x = F64(grid.side) / 2.0
const feet_y = F64(grid.side) + 5.05
const scale = 0.1

// How far each hand is from the middle, and above the ground.
const hand_reach = 17.0
const hand_height = 36.0

const coat = "M-12 0 Q-7 -12 -5 -23 Q0 -26 5 -23 Q7 -12 12 0Z"
const arms = "M-17 -36 Q-14 -21 0 -21 Q14 -21 17 -36"

table costume(who: Puppeteer) -> Str {
  :you    => "M-10 -32 Q0 -29 10 -33 L4.5 -34 L5 -42 L-5.5 -41 L-4.5 -33.5Z M4 -25 Q12 -16 22 -17 L19 -14 L21 -11 Q9 -12 3 -21Z"
  :vesper => "M-12 -30 L-4 -34 Q-2 -46 9 -47 Q3 -42 5 -34 L12 -31Z M-18 0 Q-14 -14 0 -18 Q14 -14 18 0Z"
  :moth   => "M-1 -32 Q-12 -38 -9 -47 Q-2 -42 0 -34 Q2 -42 9 -47 Q12 -38 1 -32Z M0 -22 Q-34 -20 -20 -3 L0 -12 L20 -3 Q34 -20 0 -22Z"
}

pub fn draw_puppeteer(pen: Pen, who: Puppeteer) {
  pen.save()
  pen.translate(feet_x, feet_y)
  pen.scale(scale, scale)
  pen.fill_style = paint.ink
  pen.fill(Path2D(coat))
  pen.fill(Path2D(costume(who)))
  paint.disc(pen, 0.0, -29.5, 4.8)
  pen.stroke_style = paint.ink
  pen.line_width = 3.6
  pen.line_cap = :round
  pen.stroke(Path2D(arms))
  pen.restore()
}

// A rod runs to each pin from the nearer hand.
pub fn draw_rods(pen: Pen, pins: [Cell], color: Str) {
  pen.begin_path()
  for pin in pins {
    (x, y) = paint.middle_of(pin)
    pen.move_to(feet_x + hand_reach.copysign(x - feet_x) * scale, feet_y - hand_height * scale)
    pen.line_to(x, y)
  }

  pen.stroke_style = color
  pen.line_width = 0.07
  pen.stroke()
}
