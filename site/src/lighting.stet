// How the sun looks while the moon glides from one step to the next. No score depends on this.
import ./eclipse { Course, Moon, Step, rounds }
import ./grid { Cell, Region }

// `risks` has each lit cell, with its chance of being dark at the end.
pub data Lighting { moon: Moon, risks: Map<Cell, F64> }

pub fn Lighting.new(course: Course, step: Step) -> Lighting {
  endings = course.endings(step)
  Lighting {
    moon: course.moon(step),
    risks: Map.of(course.light(step).keys(), cell => (cell, risk(cell, endings))),
  }
}

fn risk(cell: Cell, endings: [Region]) -> F64 {
  F64(endings.count(light => not light.has(cell))) / F64(endings.size)
}

// Each cell that's about to be lost goes out as the moon's edge reaches it.
pub fn Lighting.toward(self, next: Lighting, share: F64) -> Lighting {
  moon = Moon {
    x: mix(F64(@moon.x), F64(next.moon.x), share).to_int_clamped(),
    y: mix(F64(@moon.y), F64(next.moon.y), share).to_int_clamped(),
  }

  var risks = Map<Cell, F64>()
  for cell, before in @risks {
    if next.risks.get(cell) is some(after) {
      risks[cell] = mix(before, after, share)
    } else if not moon.hides(cell) {
      risks[cell] = before
    }
  }

  Lighting { moon, risks }
}

fn mix(from: F64, to: F64, share: F64) -> F64 { from + (to - from) * share }
