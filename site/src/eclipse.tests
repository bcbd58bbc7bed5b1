test "on every course, the moon hides more each round, and leaves over half of the sun" {
  expect Set.of(courses).size == 32
  for course in courses {
    for step in 0..rounds {
      expect course.light(step + 1).size <= course.light(step).size - 10
    }

    expect 250 <= course.light(rounds).size <= 320
  }
}

test "the moon comes in from its own side" {
  course = Course { from: :east, early: :left, late: :right }
  middle_row =
    List.filled_by(rounds + 1, step => course.light(step).count(cell => cell.y == grid.middle))
  expect middle_row == [23, 22, 20, 19, 18, 16, 15, 13, 12]
}

test "a moon from a quarter turn further round leaves the same light, turned to match" {
  for course in courses {
    turned = Course { ..course, from: Bearing.all[(Int(course.from) + 2) % 8] }
    for step in 0..=rounds {
      lit = course.light(step).keys()
      expect turned.light(step) == Set.of(lit.map(cell => Cell { x: 24 - cell.y, y: cell.x }))
    }
  }
}

test "each veer rules out half of the endings" {
  for course in courses {
    expect List.filled_by(rounds + 1, step => course.forecast(step).size)
      == [4, 4, 4, 2, 2, 2, 1, 1, 1]
  }
}

test "any two endings differ by enough to be worth a gamble" {
  for course in courses {
    for other in course.forecast(0) {
      if other == course { continue }
      (ours, theirs) = (course.light(rounds), other.light(rounds))
      expect ours.difference(theirs).size + theirs.difference(ours).size >= 20
    }
  }
}
