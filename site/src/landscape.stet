// The sky and the hills behind the stages. Stars and windows light up as the eclipse deepens.
import browser
import random
import ./paint { Pen }

// The theater fades from one of these pictures to the other.
pub type Hour = day | dusk

// This is in CSS pixels, so the hills keep their size in any window.
pub fn draw(pen: Pen, width: F64, height: F64, hour: Hour) {
  match hour {
    :day => fill_sky(pen, width, height, ["#27508c", "#4a74ad", "#b08ba6", "#ffc98c"])
    :dusk => {
      fill_sky(pen, width, height, ["#0d0b2b", "#221c52", "#5c3470", "#f5845c"])
      draw_stars(pen, width, height)
    }
  }

  pen.translate(0, height)
  draw_hills(pen, width, Hills { height: 34.0, wavelength: 130.0, color: "#5d3a7a55" })
  draw_village(pen, width, hour)
  draw_hills(pen, width, near_hills)
}

fn fill_sky(pen: Pen, width: F64, height: F64, colors: [Str]) {
  sky = pen.create_linear_gradient(0, 0, 0, height)
  for i, place in [0.0, 0.45, 0.76, 0.97] { sky.add_color_stop(place, colors[i]) }
  pen.fill_style = sky
  pen.fill_rect(0, 0, width, height)
}

fn draw_stars(pen: Pen, width: F64, height: F64) {
  var dice = random.new(11)
  pen.fill_style = "#fff6e0"
  for _ in 0..170 {
    (x, y, brightness) = (dice.float(), dice.float(), dice.float().powi(2))
    pen.global_alpha = min(0.4 + brightness, 1.0) * (1.0 - y * y)
    paint.disc(pen, x * width, 0.8 * y * height, 0.6 + brightness)
  }

  pen.global_alpha = 1
}

data Hills { height: F64, wavelength: F64, color: Text }

const near_hills = Hills { height: 11.0, wavelength: 83.0, color: "#5a3563" }

fn Hills.top_at(self, x: F64) -> F64 {
  phase = x / @wavelength
  -@height * (1.0 + 0.4 * phase.sin() + 0.18 * (2.3 * phase + 1.0).sin())
}

fn draw_hills(pen: Pen, width: F64, hills: Hills) {
  pen.begin_path()
  pen.move_to(0, 1)
  for i in 0..=120 {
    x = width * F64(i) / 120.0
    pen.line_to(x, hills.top_at(x))
  }

  pen.line_to(width, 1)
  pen.fill_style = hills.color
  pen.fill()
}

const house = "M-8 4 V-10 L0 -18 L3 -15 V-18 H6 V-12 L8 -10 V4Z"
const lit_window = "M-2 -9 h4 v5 h-4Z"
const poplar = "M-1 4 V-3 Q-9 -8 0 -30 Q9 -8 1 -3 V4Z"

// These are shares of the width, which leave room for the puppeteers wherever they stand.
const houses = [0.245, 0.29, 0.315, 0.375, 0.63, 0.695, 0.72]
const poplars = [0.02, 0.035, 0.228, 0.338, 0.352, 0.608, 0.66, 0.75, 0.763, 0.975]

fn draw_village(pen: Pen, width: F64, hour: Hour) {
  for share in poplars { stand_on_hill(pen, share * width, poplar, near_hills.color) }
  for share in houses {
    stand_on_hill(pen, share * width, house, near_hills.color)
    if hour == :dusk { stand_on_hill(pen, share * width, lit_window, "#ffd982") }
  }
}

fn stand_on_hill(pen: Pen, x: F64, shape: Str, color: Str) {
  pen.save()
  pen.translate(x, near_hills.top_at(x))
  pen.fill_style = color
  pen.fill(Path2D(shape))
  pen.restore()
}
