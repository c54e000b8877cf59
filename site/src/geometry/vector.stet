// A point or a direction in the plane. As on the screen, y points down.
pub data Vector { x: F64 = 0.0, y: F64 = 0.0 }
pub Vector is vector

pub fn Vector.new(x: F64, y: F64) -> Vector { Vector { x, y } }

pub fn Vector.length(self) -> F64 { @dot(self).sqrt() }
pub fn Vector.dot(self, other: Vector) -> F64 { @x * other.x + @y * other.y }
pub fn Vector.cross(self, other: Vector) -> F64 { @x * other.y - @y * other.x }

// The direction of the right hand of someone who faces this way.
pub fn Vector.to_right(self) -> Vector { Vector(-@y, @x) }

// A vector of zero has no direction, and stays zero.
pub fn Vector.unit(self) -> Vector {
  if @length() == 0.0 { self } else { self / @length() }
}

// This point's coordinates on axes that are turned so that x runs along a unit vector.
pub fn Vector.seen_along(self, axis: Vector) -> Vector { Vector(@dot(axis), axis.cross(self)) }

pub data Segment { from: Vector, to: Vector }

pub fn Segment.new(from: Vector, to: Vector) -> Segment { Segment { from, to } }

pub fn Segment.length(self) -> F64 { (@to - @from).length() }
pub fn Segment.direction(self) -> Vector { (@to - @from).unit() }
pub fn Segment.at(self, fraction: F64) -> Vector { @from + (@to - @from) * fraction }

// How far a point is to the left of the line through this segment. It's negative on the right.
pub fn Segment.offset_of(self, point: Vector) -> F64 { (point - @from).cross(@direction()) }

pub fn Segment.distance_to(self, point: Vector) -> F64 {
  run = @to - @from
  fraction = if @from == @to { 0.0 } else { (point - @from).dot(run) / run.dot(run) }
  (@at(fraction.clamp(0.0, 1.0)) - point).length()
}

// The least distance between two segments that don't cross.
pub fn Segment.gap_to(self, other: Segment) -> F64 {
  min(
    min(@distance_to(other.from), @distance_to(other.to)),
    min(other.distance_to(@from), other.distance_to(@to)),
  )
}

// Whether each has an end on either side of the other.
pub fn Segment.crosses(self, other: Segment) -> Bool {
  @offset_of(other.from) * @offset_of(other.to) < 0.0
    and other.offset_of(@from) * other.offset_of(@to) < 0.0
}
