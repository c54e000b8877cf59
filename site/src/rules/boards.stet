// The smallest board that a shape can be sawn from.
import ../geometry/polygon { Bounds }
import ../geometry/vector { Vector }

// A rectangle on the plan, in whole millimeters, whose length runs along `grain`.
pub data Board { length: Int, width: Int, grain: Vector, origin: Vector }

// A tread or a string as it lies on its board. Its corners go anticlockwise, and are measured from
// the board's top left corner.
pub data Shape { board: Board, corners: List<Vector> }

// The smallest rectangle round a polygon has a side along its convex hull, and so in line with two
// of its corners. There are so few that every pair can be tried. In a tie, `front` wins.
pub fn smallest_board(corners: [Vector], front: Vector) -> Board {
  var best = board_along(corners, lengthwise(corners, front, front))
  for i, one in corners {
    for other in corners[..i] {
      if (other - one).length() < polygon.hair { continue }
      board = board_along(corners, lengthwise(corners, (other - one).unit(), front))
      if board.area() < best.area() { best = board }
    }
  }

  best
}

// Of the four directions square to `axis`, the one that lays the board flat with its front toward
// the reader.
fn lengthwise(corners: [Vector], axis: Vector, front: Vector) -> Vector {
  board = board_along(corners, axis)
  long_way = if board.length >= board.width { axis } else { axis.to_right() }
  if long_way.dot(front) < 0.0 { -long_way } else { long_way }
}

pub fn board_along(corners: [Vector], grain: Vector) -> Board {
  box = polygon.bounds(corners.map(corner => corner.seen_along(grain)))
  (length, width) = (polygon.round_up(box.extent().x), polygon.round_up(box.extent().y))

  // What the rounding adds is left at the right and far edges, since the others are marked from.
  Board { length, width, grain, origin: Vector(box.low.x, box.high.y - F64(width)) }
}

pub fn Board.area(self) -> Int { @length * @width }

pub fn Board.bounds(self) -> Bounds {
  Bounds { low: Vector {}, high: Vector(F64(@length), F64(@width)) }
}

// Where a point of the plan falls on the board.
pub fn Board.place(self, point: Vector) -> Vector { point.seen_along(@grain) - @origin }
