// The moon's way across the sun, and what a puppeteer can tell about it in advance.
import ./grid { Cell, Region }

pub const rounds = 8

// How many rounds have been played. The moon takes one step after each.
pub type Step = Int where 0 <= it <= rounds

// These are the steps that first show each of the moon's two veers.
pub const early_veer_step = 3
pub const late_veer_step = 6

// The moon is measured in thousandths of a cell, so that what it hides never depends on a float.
pub const units_per_cell = 1000
pub const moon_radius = 12_000

// The side that the moon comes from, as a direction whose length is a tenth of a cell.
pub table Bearing | x: Int | y: Int {
  north           | 0      | -100
  north_east      | 71     | -71
  east            | 100    | 0
  south_east      | 71     | 71
  south           | 0      | 100
  south_west      | -71    | 71
  west            | -100   | 0
  north_west      | -71    | -71
}

pub table Veer | sign: Int {
  left         | 1
  right        | -1
}

pub data Course { from: Bearing, early: Veer, late: Veer }

pub const courses: List<Course> = Bearing.all.flat_map(from => {
  Veer.all.flat_map(early => Veer.all.map(late => Course { from, early, late }))
})

// The moon is always near enough to touch the sun.
const farthest = grid.side * units_per_cell
pub type MoonOffset = Int where -farthest <= it <= farthest

// The moon's center, measured from the sun's.
pub data Moon { x: MoonOffset, y: MoonOffset }

pub fn Moon.hides(self, cell: Cell) -> Bool {
  across = (cell.x - grid.middle) * units_per_cell - @x
  down = (cell.y - grid.middle) * units_per_cell - @y
  across * across + down * down <= moon_radius * moon_radius
}

pub fn Course.moon(self, step: Step) -> Moon {
  // Both of these are in tenths of a cell.
  distance = 225 - 14 * step
  drift = 11 * @early.sign * (min(step + 1, late_veer_step) - min(step + 1, early_veer_step))
    + 6 * @late.sign * max(step + 1 - late_veer_step, 0)
  Moon { x: @from.x * distance - @from.y * drift, y: @from.y * distance + @from.x * drift }
}

// The cells of the sun that the moon hasn't reached by this step.
pub fn Course.light(self, step: Step) -> Region {
  claim every cell: Cell {
    result.has(cell)
      == (grid.sun.has(cell) and every past in 0..=step { not @moon(past).hides(cell) })
  }

  path = @path(step)
  grid.sun.filter(cell => not path.any(moon => moon.hides(cell)))
}

// Everywhere that the moon has been seen so far.
fn Course.path(self, step: Step) -> List<Moon> {
  claim result.size == step + 1 and every past in 0..=step { result[past] == @moon(past) }

  List.filled_by(step + 1, earlier => @moon(earlier))
}

// The courses that fit what's been seen so far. They're equally likely.
pub fn Course.forecast(self, step: Step) -> List<Course> {
  claim result.has(self)
  claim every other: Course { result.has(other) == look_alike(self, other, step) }
  claim every other: Course { result.count(course => course == other) <= 1 }

  prove every other: Course { courses.count(course => course == other) == 1 } by {
    is_listed_once(other)
  }

  prove every other: Course {
    (other.path(step) == @path(step)) == look_alike(self, other, step)
  } by {
    paths_tell(self, other, step)
  }

  seen = @path(step)
  courses.filter(course => course.path(step) == seen)
}

spec fn look_alike(course: Course, other: Course, step: Step) -> Bool {
  opaque
  every past in 0..=step { course.moon(past) == other.moon(past) }
}

proof fn is_listed_once(course: Course) { claim courses.count(listed => listed == course) == 1 }

proof fn paths_tell(course: Course, other: Course, step: Step) {
  claim (other.path(step) == course.path(step)) == look_alike(course, other, step)
}

// The light that might be left at the end, as far as anyone could tell at this step.
pub fn Course.endings(self, step: Step) -> List<Region> {
  claim result.size == @forecast(step).size
  claim every i, course in @forecast(step) { identical(result[i], course.light(rounds)) }

  @forecast(step).map(course => course.light(rounds))
}

pub proof fn darkness_never_lifts(course: Course, earlier: Step, later: Step, cell: Cell) {
  require earlier <= later and course.light(later).has(cell)
  claim course.light(earlier).has(cell)
}

pub proof fn forecast_gives_nothing_away(course: Course, other: Course, step: Step) {
  require look_alike(course, other, step)
  claim course.forecast(step) == other.forecast(step)
}

spec fn veer_alike(course: Course, other: Course, step: Step) -> Bool {
  course.from == other.from
    and (step < early_veer_step or course.early == other.early)
    and (step < late_veer_step or course.late == other.late)
}

// Every gain and expected score is an average over the endings, so none uses a veer that's to come.
pub proof fn endings_use_no_later_veer(course: Course, other: Course, step: Step) {
  require veer_alike(course, other, step)
  claim identical(course.endings(step), other.endings(step))

  forecast_gives_nothing_away(course, other, step)
}

proof fn only_veers_show(course: Course, other: Course, step: Step) {
  claim look_alike(course, other, step) == veer_alike(course, other, step)
}

pub proof fn only_veers_change_endings(course: Course, step: Step) {
  require step > 0 and step != early_veer_step and step != late_veer_step
  claim identical(course.endings(step), course.endings(step - 1))

  prove every other: Course {
    (other.path(step) == course.path(step)) == (other.path(step - 1) == course.path(step - 1))
  } by {
    only_veers_show(course, other, step - 1)
  }

  prove course.forecast(step) == course.forecast(step - 1)
}

pub proof fn one_ending_is_left(course: Course) {
  claim course.forecast(rounds) == [course]

  prove every other: Course { look_alike(course, other, rounds) == (other == course) }
}
