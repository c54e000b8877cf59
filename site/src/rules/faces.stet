// Where the strings stand on the plan. A string's face is the side of it that's toward the treads.
import ../geometry/polygon
import ../geometry/vector { Segment, Vector }
import ./course { Course }
import ./design { Design }
import ./route { Hand }

// The lowest flight is number 1.
pub data Name { side: Hand, flight: Int }

pub fn Name.text(self) -> Text {
  if @side == :left { "Left {@flight}" } else { "Right {@flight}" }
}

// How a string ends, and how many thicknesses its back runs on past its face.
pub table End | overrun: F64 {
  square      | 0.0
  inner_mitre | -1.0
  outer_mitre | 1.0
}

pub data Face {
  key name: Name,

  // Its lower end, and the way up the stair from there.
  start: Vector,
  ahead: Vector,
  length: F64,

  // The length of the faces that come before it on its side.
  from_foot: F64,

  lower: End,
  upper: End,
}

// They're listed from the foot, left before right. There are none if the strings are off.
pub fn faces_of(design: Design, course: Course) -> List<Face> {
  var found = List<Face>()
  if not design.strings.is_on { return found }

  for index, flight in course.flights {
    for side in Hand.all {
      length = face_length(course, side, index)
      if length == 0.0 { continue }
      (lower, upper) = (end_at(course, side, index - 1), end_at(course, side, index))
      beside = flight.start + side.of(flight.ahead) * course.width / 2.0
      found.push(Face {
        name: Name { side, flight: index + 1 },
        start: beside - flight.ahead * share_of_turn(course, side, index - 1),
        ahead: flight.ahead,
        length,
        from_foot: found.filter(face => face.name.side == side).sum(face => face.length),
        lower,
        upper,
      })
    }
  }

  found
}

fn face_length(course: Course, side: Hand, index: Int) -> F64 {
  turns = share_of_turn(course, side, index - 1) + share_of_turn(course, side, index)
  course.flights[index].length + turns
}

// On the outside of a turn, a face runs on along the whole of its square.
fn share_of_turn(course: Course, side: Hand, index: Int) -> F64 {
  if course.turns.get(index) is some(turn) and turn.hand != side { course.width } else { 0.0 }
}

// How the strings end at a turn. With no turn, or no string beyond it, the stair ends there.
fn end_at(course: Course, side: Hand, index: Int) -> End {
  turn = course.turns.get(index) else return :square
  if turn.hand != side { return :outer_mitre }
  shorter = min(face_length(course, side, index), face_length(course, side, index + 1))
  if shorter == 0.0 { :square } else { :inner_mitre }
}

// The direction from the face to the string's back.
pub fn Face.outward(self) -> Vector { @name.side.of(@ahead) }

// The place on the plan that's this far along the face, and this deep in the string.
pub fn Face.at(self, along: F64, depth: F64 = 0.0) -> Vector {
  @start + @ahead * along + @outward() * depth
}

pub fn Face.along(self, point: Vector) -> F64 { (point - @start).dot(@ahead) }

// A piece of the string on the plan, square to the face and as far as any mitre. If both its ends
// are on the face, they're its first and last corners.
pub fn Face.section(self, from: F64, to: F64, depth: F64) -> List<Vector> {
  whole = [Vector(from, 0.0), Vector(from, depth), Vector(to, depth), Vector(to, 0.0)]
  above_lower = polygon.clip(whole, point => point.x + @lower.overrun * point.y)
  between = polygon.clip(above_lower, point => @length + @upper.overrun * point.y - point.x)
  between.map(point => @at(point.x, depth: point.y))
}

// The whole string, seen from above.
pub fn Face.footprint(self, thickness: Int) -> List<Vector> {
  @section(-F64(thickness), @length + F64(thickness), F64(thickness))
}
