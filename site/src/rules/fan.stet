// Fans the steps round the turns.
//
// Each front edge goes through its station on the walking line, and fanning only swings it about
// that point, so it can't change a going. The inner edge is shorter than the walking line by the
// whole length of the turn's arc, and the steps' inner ends have to give that up between them.
// Those in the turn give up the most, and the share falls evenly to nothing along a ramp on each
// side.
import ../geometry/polygon
import ../geometry/vector { Segment, Vector }
import ./course { Course, Turn }
import ./route { Hand }

// A step's front edge, from left to right as one climbs, and how many turns' corners each of its
// ends has passed.
pub data FrontEdge { line: Segment, left_corners: Int = 0, right_corners: Int = 0 }

// A ramp is cut short where its flight has no more `room` for it.
data Ramp { length: F64, room: F64 }

// The ramp's part of the narrowing, between the turn and a place this far from it.
fn Ramp.share(self, distance: F64) -> F64 {
  reach = distance.clamp(0.0, min(@length, @room))
  if reach == 0.0 { 0.0 } else { reach - reach * reach / (2.0 * @length) }
}

pub fn front_edges(course: Course, stations: [F64], spread: Int) -> List<FrontEdge> {
  if course.turns.is_empty() {
    return stations.map(station => FrontEdge { line: course.across(course.flights[0], station) })
  }

  stations.map(station => {
    index = nearest_turn(course, station)
    (below, above) = ramps(course, index, stations, spread)
    past_start = station - course.turns[index].station
    swing(course, index, station, past_start - given_up(below, course.arc(), above, past_start))
  })
}

fn nearest_turn(course: Course, station: F64) -> Int {
  between_turns = course.flights[1..course.turns.size]
  between_turns.count(flight => station > flight.station + flight.length / 2.0)
}

// Each ramp ends at a front edge, so the steps beyond it are truly square. Two turns have half each
// of the flight between them.
fn ramps(course: Course, index: Int, stations: [F64], spread: Int) -> (Ramp, Ramp) {
  (start, going) = (course.turns[index].station, stations[1] - stations[0])
  below = Ramp {
    length: to_front_edge(start - stations[0], going) + F64(spread) * going,
    room: course.flights[index].length / if index > 0 { 2.0 } else { 1.0 },
  }

  above = Ramp {
    length: to_front_edge(course.length - start - course.arc(), going) + F64(spread) * going,
    room: course.flights[index + 1].length / if index + 1 < course.turns.size { 2.0 } else { 1.0 },
  }

  (below, above)
}

// What's left of a distance after its whole goings. An edge that's only just inside a turn counts
// as being at the end of it.
fn to_front_edge(distance: F64, going: F64) -> F64 {
  max(0.0, (distance + 0.5).floor_mod(going) - 0.5)
}

// How much of the arc's length the inner edge has given up, this far past the start of the turn.
fn given_up(below: Ramp, arc: F64, above: Ramp, past_start: F64) -> F64 {
  whole = below.share(below.length) + arc + above.share(above.length)
  so_far = below.share(below.length)
    - below.share(-past_start)
    + past_start.clamp(0.0, arc)
    + above.share(past_start - arc)
  arc * so_far / whole
}

// The edge through a station, whose inner end is this far past the turn's inner corner.
fn swing(course: Course, index: Int, station: F64, past_corner: F64) -> FrontEdge {
  turn = course.turns[index]
  inner =
    turn.inner_corner + (if past_corner < 0.0 { turn.ahead } else { -turn.outward }) * past_corner
  direction = course.walking_point(station) - inner
  to_corner = course.outer_corner(turn) - inner
  is_past_outer = to_corner.cross(direction) * turn.outward.cross(turn.ahead) > 0.0
  facing = if is_past_outer { turn.ahead } else { turn.outward }
  outer = inner + direction * (to_corner.dot(facing) / direction.dot(facing))

  inner_corners = if past_corner > polygon.hair { index + 1 } else { index }
  outer_corners = if is_past_outer { index + 1 } else { index }
  match turn.hand {
    :left => FrontEdge {
      line: Segment(inner, outer),
      left_corners: inner_corners,
      right_corners: outer_corners,
    }
    :right => FrontEdge {
      line: Segment(outer, inner),
      left_corners: outer_corners,
      right_corners: inner_corners,
    }
  }
}

// The corners that one side of the stair has between two edges, as one climbs.
pub fn corners_between(
  course: Course,
  side: Hand,
  front: FrontEdge,
  back: FrontEdge,
) -> List<Vector> {
  passed = match side {
    :left => course.turns[front.left_corners..back.left_corners]
    :right => course.turns[front.right_corners..back.right_corners]
  }

  passed.map(turn => if turn.hand == side { turn.inner_corner } else { course.outer_corner(turn) })
}

// The part of the stair between two edges. It begins with the front's left end, and then its right.
pub fn outline(course: Course, front: FrontEdge, back: FrontEdge) -> List<Vector> {
  var corners: List<Vector> = [front.line.from, front.line.to]
  corners.extend(corners_between(course, :right, front, back))
  corners.extend([back.line.to, back.line.from])
  corners.extend(corners_between(course, :left, front, back).reversed())
  corners
}
