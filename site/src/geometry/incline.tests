import ../rules/survey
import ./polygon

fn rounded(line: [Vector]) -> List<(Int, Int)> {
  line.map(point => (polygon.round(point.x), polygon.round(point.y)))
}

test "points that are nearly in line get one straight piece, which clears the highest" {
  points = [Vector(0.0, 0.0), Vector(400.0, 302.5), Vector(800.0, 600.0)]

  // The middle one is 2 above the others' line.
  expect rounded(over(points, 48.0)) == [(-30, 40), (770, 640)]
  expect rounded(under(points, 50.0)) == [(30, -40), (830, 560)]
}

test "an incline is level beyond its ends" {
  line = [Vector(0.0, 10.0), Vector(100.0, 60.0)]
  (top, bottom) = edges_between(line, line, -20.0, 40.0)
  expect rounded(top) == [(-20, 10), (0, 10), (40, 30)] and rounded(bottom) == rounded(top)
  expect height_at(line, 150.0) == 60.0
}

test "a capped incline turns level where it reaches the height, even on a plumb piece" {
  line = [Vector(0.0, 10.0), Vector(100.0, 60.0), Vector(100.0, 90.0), Vector(200.0, 95.0)]
  expect rounded(capped(line, 5.0)) == [(0, 5), (200, 5)]
  expect rounded(capped(line, 30.0)) == [(0, 10), (40, 30), (200, 30)]
  expect rounded(capped(line, 70.0)) == [(0, 10), (100, 60), (100, 70), (200, 70)]
  expect capped(line, 95.0) == line
}

table Stride | run: F64 {
  nothing    | 0.0
  tiny       | 0.7
  short      | 9.0
  narrow     | 45.0
  usual      | 260.0
  long       | 2000.0
}

fn climb(strides: [(Stride, u8)]) -> List<Vector> {
  var points: List<Vector> = [Vector {}]
  for (stride, rise) in strides + [(Stride.usual, u8(150))] {
    points.push(points[points.size - 1] + Vector(stride.run, 33.0 + F64(rise)))
  }

  points
}

test "an incline keeps its margin, however its points bend" (
  strides: List<(Stride, u8)>,
  extra: u8,
) {
  (points, margin) = (climb(strides), 20.0 + F64(extra % 81))
  line = over(points, margin)
  pieces = survey.pieces(line)
  expect pieces.all(piece => piece.to.x >= piece.from.x and piece.to.y >= piece.from.y)
  for point in points {
    gap = pieces.map(piece => piece.distance_to(point)).min() else panic("it has a piece")
    expect height_at(line, point.x) > point.y
    expect margin - 1e-6 <= gap <= 1.42 * (margin + 2.0 * slack)
  }
}

type FewStrides = List<(Stride, u8)> where it.size <= 6

test "edges keep their margin and meet, wherever they're parted" (strides: FewStrides, extra: u8) {
  (points, margin) = (climb(strides), 20.0 + F64(extra % 81))
  (top, bottom) = (over(points, margin), under(points, margin))
  (start, end) = (bottom[0].x, top[top.size - 1].x)

  // Only at a bend, or right beside one, is there any doubt which piece an end belongs to.
  aside = each(0.0, -0.005, 0.005, -0.5, 0.5)
  for bend in top + bottom {
    joint = bend.x + aside
    if not (start + 1.0 < joint < end - 1.0) { continue }
    lower = edges_between(top, bottom, start, joint)
    upper = edges_between(top, bottom, joint, end)
    for (below, above) in [(lower.0, upper.0), (lower.1, upper.1)] {
      for piece in survey.pieces(below) + survey.pieces(above) {
        expect points.all(point => piece.distance_to(point) >= margin - polygon.hair)
      }

      // A plumb piece at the joint would be lost in the end's own cut, and leave a step there.
      expect below[below.size - 1] == above[0]
      expect below[below.size - 2].x < joint - 0.009 and above[1].x > joint + 0.009
    }
  }
}
