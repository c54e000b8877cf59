// A polygon is a list of its corners, in order.
import ./vector { Segment, Vector }

// Lengths that differ by less than this many millimeters are the same. It's far more than floats
// lose, and far less than a pencil line.
pub const hair = 0.01

// A rectangle whose sides lie along the axes.
pub data Bounds { low: Vector, high: Vector }

pub fn bounds(points: [Vector]) -> Bounds {
  require not points.is_empty()

  var low = points[0], high = points[0]
  for point in points {
    low = Vector(min(low.x, point.x), min(low.y, point.y))
    high = Vector(max(high.x, point.x), max(high.y, point.y))
  }

  Bounds { low, high }
}

pub fn Bounds.extent(self) -> Vector { @high - @low }
pub fn Bounds.middle(self) -> Vector { (@low + @high) / 2.0 }

// Where the rectangle begins, as a distance in one of the four directions of its sides.
pub fn Bounds.start_along(self, direction: Vector) -> F64 {
  min(@low.dot(direction), @high.dot(direction))
}

// They go clockwise from the top left.
pub fn Bounds.corners(self) -> List<Vector> {
  [@low, Vector(@high.x, @low.y), @high, Vector(@low.x, @high.y)]
}

// How far a point is past the side that it's furthest past. It's negative inside.
pub fn Bounds.overshoot(self, point: Vector) -> F64 {
  max(max(@low.x - point.x, point.x - @high.x), max(@low.y - point.y, point.y - @high.y))
}

pub fn sides(corners: [Vector]) -> List<Segment> {
  List.filled_by(corners.size, i => Segment(corners[i], corners[(i + 1) % corners.size]))
}

pub fn area(corners: [Vector]) -> F64 {
  sides(corners).sum(side => side.from.cross(side.to)).abs() / 2.0
}

// The part of a polygon where `depth`, a signed distance from some line, isn't negative.
pub fn clip(corners: [Vector], depth: fn(Vector) -> F64) -> List<Vector> {
  claim result.is_empty() == not any corner in corners { depth(corner) >= 0.0 }

  var kept = List<Vector>()
  for done, side in sides(corners) {
    invariant if kept.is_empty() {
      every corner in corners[..done] { not (depth(corner) >= 0.0) }
    } else {
      any corner in corners { depth(corner) >= 0.0 }
    }

    (start, end) = (depth(side.from), depth(side.to))
    if start >= 0.0 { kept.push(side.from) }
    if (start >= 0.0) != (end >= 0.0) { kept.push(side.at(start / (start - end))) }
  }

  kept
}

// A line can cut a polygon that has a notch into several pieces. This keeps just the one that has
// its first corner. Pieces that only hang together by a hair are apart.
pub fn clip_first_piece(corners: [Vector], depth: fn(Vector) -> F64) -> List<Vector> {
  leaves = corners.find_where(corner => depth(corner) < hair) else return corners
  returns = corners.find_last_where(corner => depth(corner) < hair) else return corners
  clip(corners[..=leaves] + corners[returns..], depth)
}

// Leaves out the points that repeat another, or lie straight between their neighbors.
pub fn tidy(take corners: List<Vector>) -> List<Vector> {
  var at = 0
  while at < corners.size and corners.size > 3 {
    before = corners[(at + corners.size - 1) % corners.size]
    after = corners[(at + 1) % corners.size]
    if Segment(before, after).distance_to(corners[at]) < hair {
      _ = corners.remove(at)
      at = 0
    } else {
      at += 1
    }
  }

  corners
}

// Whole millimeters that are enough for a length, ignoring a hair.
pub fn round_up(length: F64) -> Int { (length - hair).ceil().to_int_clamped() }

// Whole millimeters that a length is enough for, ignoring a hair.
pub fn round_down(length: F64) -> Int { (length + hair).floor().to_int_clamped() }

pub fn round(length: F64) -> Int { length.round().to_int_clamped() }
