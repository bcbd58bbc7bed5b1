const course = Course { from: :east, early: :left, late: :right }

test "cells are safe, in doubt or doomed, until the last veer settles them all" {
  risks = Lighting(course, 0).risks
  expect risks.get(Cell { x: 2, y: 12 }) == 0.0 and risks.get(Cell { x: 20, y: 12 }) == 1.0
  expect Set.of(risks.values().map(risk => "{risk}")).size == 5
  expect Lighting(course, 6).risks.all((_, risk) => risk == 0.0 or risk == 1.0)
}

test "a glide starts and ends on just the cells that the rules light" {
  step = each(0..rounds)
  (before, after) = (Lighting(course, step), Lighting(course, step + 1))
  expect before.toward(after, 0.0) == before and before.toward(after, 1.0) == after
  expect after.risks.size < before.toward(after, 0.5).risks.size < before.risks.size
}
