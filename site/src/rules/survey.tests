// Slow and plain ways to measure a stair, for tests to compare the page's figures with. They use
// only a vector's arithmetic, so that a slip in the page's geometry isn't made here too.
import ../geometry/vector { Segment, Vector }

// How far a point is past an edge's line, as one climbs.
pub fn depth_past(edge: Segment, point: Vector) -> F64 {
  (point - edge.from).cross(edge.to - edge.from) / (edge.to - edge.from).length()
}

// How far a point is beyond an edge's ends, along its line. It's negative between them.
pub fn beyond_ends(edge: Segment, point: Vector) -> F64 {
  run = edge.to - edge.from
  max((edge.from - point).dot(run), (point - edge.to).dot(run)) / run.length()
}

pub fn distance(edge: Segment, point: Vector) -> F64 {
  if edge.from != edge.to and beyond_ends(edge, point) < 0.0 {
    return depth_past(edge, point).abs()
  }

  min((point - edge.from).length(), (point - edge.to).length())
}

pub fn sides(outline: [Vector]) -> List<Segment> {
  List.filled_by(outline.size, i => Segment(outline[i], outline.get(i + 1) else outline[0]))
}

// A ray from a point that's inside crosses the outline an odd number of times.
pub fn is_inside(outline: [Vector], point: Vector) -> Bool {
  crossings = sides(outline).count(side => {
    (from, to) = (side.from - point, side.to - point)
    (from.y > 0.0) != (to.y > 0.0) and from.cross(to) / (to.y - from.y) > 0.0
  })

  crossings % 2 == 1
}

pub fn is_on(outline: [Vector], point: Vector) -> Bool {
  sides(outline).any(side => distance(side, point) < 0.05)
}
