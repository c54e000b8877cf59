import ./samples { Choices, is_at }
import ./route { Route }

test "a quarter turn lies in the corner of the opening" {
  course = Course(Design { route: Route(:right, 0, [1150, 1850], [:right]), inset: 400 })
  expect is_at(course.turns[0].inner_corner, 850.0, 850.0)
  expect is_at(course.outer_corner(course.turns[0]), 0.0, 0.0)
  expect course.length.is_near(3628.32, 0.01)
  expect is_at(course.walking_point(0.0), 450.0, 2000.0)
  expect is_at(course.walking_point(1150.0 + 314.16), 567.16, 567.16)
  expect is_at(course.walking_point(course.length), 2700.0, 450.0)
}

test "a stair that turns both ways is walked up the middle" {
  course = Course(Design { route: Route(:top, 100, [500, 300, 0], [:left, :right]), inset: 300 })
  expect is_at(course.walking_point(course.length), 525.0, 0.0)
  expect is_at(course.walking_point(0.0), 1675.0, 1350.0)
}

test "the walking line has no gaps, and stations measure its length" (choices: Choices) {
  course = Course(choices.design())
  pace = course.length / 500.0
  for i in 0..500 {
    stride = course.walking_point(pace * F64(i + 1)) - course.walking_point(pace * F64(i))
    expect stride.length().is_near(pace, pace / 200.0)
  }
}
