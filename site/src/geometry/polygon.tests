fn square() -> List<Vector> {
  Bounds { low: Vector {}, high: Vector(10.0, 10.0) }.corners()
}

expect area(square()) == 100.0
expect area(clip(square(), point => point.x - 7.0)) == 30.0
expect area(clip(square(), point => point.x - point.y)) == 50.0
expect clip(square(), point => point.x - 11.0).is_empty()

expect bounds(square()).overshoot(Vector(4.0, 7.0)) == -3.0
expect bounds(square()).overshoot(Vector(-2.0, 15.0)) == 5.0

expect [round_up(249.999), round_up(250.001), round_up(250.2)] == [250, 250, 251]
expect [round_down(249.999), round_down(250.001), round_down(249.8)] == [250, 250, 249]

test "a line across a notch leaves two pieces, of which the first can be had alone" {
  var notched = square()
  notched.insert(1, Vector(4.0, 4.0))
  expect area(clip(notched, point => 2.0 - point.y)) == 2.0 + 3.0
  expect area(clip_first_piece(notched, point => 2.0 - point.y)) == 2.0
  expect clip_first_piece(notched, point => point.y + 1.0) == notched
}

test "tidying drops a repeated point and one on a straight side" {
  var corners = square()
  corners.insert(1, Vector(5.0, 0.0))
  corners.push(Vector {})
  expect area(tidy(corners)) == 100.0
  expect tidy(corners).size == 4
}

test "the gap between two segments is measured where they come closest" {
  level = Segment(Vector {}, Vector(10.0, 0.0))
  expect level.gap_to(Segment(Vector(5.0, 2.0), Vector(9.0, 8.0))) == 2.0
  expect level.gap_to(Segment(Vector(20.0, 9.0), Vector(13.0, 4.0))) == 5.0
  expect level.offset_of(Vector(3.0, -4.0)) == 4.0
}
