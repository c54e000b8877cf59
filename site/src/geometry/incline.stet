// An incline is a list of points that never goes back or down. Here x is level, and y points up.
import ./polygon { hair }
import ./vector { Segment, Vector }

// A bend that's within this many millimeters of straight isn't worth sawing.
const slack = 3.0

// The incline that follows some rising points, and keeps at least a margin above and before them.
pub fn over(points: [Vector], margin: F64) -> List<Vector> {
  require points.size >= 2

  (bends, bulge) = straighten(points)
  normals = List.filled_by(bends.size - 1, i => upward(bends[i], bends[i + 1]))
  var line = List.filled_by(bends.size, i => {
    (before, after) = (normals[max(i - 1, 0)], normals[min(i, normals.size - 1)])
    bends[i] + (before + after) * (margin + bulge) / (1.0 + before.dot(after))
  })

  // In a hollow, a short piece may have been turned round. This only moves it further out.
  for i in 1..line.size { line[i].y = max(line[i].y, line[i - 1].y) }
  for i in reverse 1..line.size { line[i - 1].x = min(line[i - 1].x, line[i].x) }
  line
}

// The same, below and beyond them.
pub fn under(points: [Vector], margin: F64) -> List<Vector> {
  upside_down(over(upside_down(points), margin))
}

fn upside_down(points: [Vector]) -> List<Vector> { points.reversed().map(point => -point) }

// The direction that's square to a rising line, on its upper side.
fn upward(from: Vector, to: Vector) -> Vector { (to - from).unit().to_right() }

// The points where a line really bends, and how far any of the others stands above it.
fn straighten(points: [Vector]) -> (List<Vector>, F64) {
  (first, last) = (points[0], points[points.size - 1])
  heights = points.map(point => (point - first).dot(upward(first, last)))
  var furthest = 0
  for i, height in heights {
    if height.abs() > heights[furthest].abs() { furthest = i }
  }

  if heights[furthest].abs() <= slack { return ([first, last], greatest(heights)) }
  (lower, upper) = (straighten(points[..=furthest]), straighten(points[furthest..]))
  (lower.0 + upper.0[1..], max(lower.1, upper.1))
}

// The closest two parallel lines that keep a margin above some points and below others. One of them
// is in line with two of its points, and there are few enough to try every pair.
pub fn parallels(
  highs: [Vector],
  lows: [Vector],
  margin: F64,
  length: F64,
) -> (List<Vector>, List<Vector>) {
  normal = (pair_normals(highs) + pair_normals(lows)).min_by(
    it => reach(highs, it) + reach(lows, -it)
  ) else panic("there are two points")
  (top, bottom) = (reach(highs, normal) + margin, -reach(lows, -normal) - margin)
  (line_across(normal, top, length), line_across(normal, bottom, length))
}

fn pair_normals(points: [Vector]) -> List<Vector> {
  var normals = List<Vector>()
  for i, point in points {
    for earlier in points[..i] {
      if point.x - earlier.x > 1.0 { normals.push(upward(earlier, point)) }
    }
  }

  normals
}

fn reach(points: [Vector], direction: Vector) -> F64 {
  greatest(points.map(point => point.dot(direction)))
}

fn greatest(numbers: [F64]) -> F64 { numbers.max() else panic("an incline has points") }

fn line_across(normal: Vector, offset: F64, length: F64) -> List<Vector> {
  [0.0, length].map(x => Vector(x, (offset - normal.x * x) / normal.y))
}

// Beyond its ends, an incline is level.
pub fn height_at(line: [Vector], x: F64) -> F64 {
  next = line.find_where(point => point.x > x) else return line[line.size - 1].y
  if next == 0 { return line[0].y }
  (from, to) = (line[next - 1], line[next])
  Segment(from, to).at((x - from.x) / (to.x - from.x)).y
}

// The parts of a top edge and a bottom one, from one x to another. Where an edge is plumb at either
// x, the part runs to that piece's outer end. So it takes no timber away, and meets the next part.
pub fn edges_between(
  top: [Vector],
  bottom: [Vector],
  from: F64,
  to: F64,
) -> (List<Vector>, List<Vector>) {
  (top_between(top, from, to), upside_down(top_between(upside_down(bottom), -to, -from)))
}

fn top_between(line: [Vector], from: F64, to: F64) -> List<Vector> {
  [highest_at(line, from)]
    + line.filter(point => from + hair < point.x < to - hair)
    + [highest_at(line, to)]
}

// A bend that's within a hair of x counts as being there.
fn highest_at(line: [Vector], x: F64) -> Vector {
  bends = line.filter(point => x - hair <= point.x <= x + hair)
  Vector(x, greatest(bends.map(bend => bend.y) + [height_at(line, x)]))
}

// The same incline, but level from where it reaches a height.
pub fn capped(line: [Vector], height: F64) -> List<Vector> {
  next = line.find_where(point => point.y > height) else return line
  end = Vector(line[line.size - 1].x, height)
  if next == 0 { return [Vector(line[0].x, height), end] }
  (from, to) = (line[next - 1], line[next])
  bend = Segment(from, to).at((height - from.y) / (to.y - from.y))
  line[..next] + [Vector(bend.x, height), end]
}
