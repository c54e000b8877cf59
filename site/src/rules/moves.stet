// What dragging a part of the stair does to its route.
import ../geometry/polygon
import ../geometry/vector { Segment, Vector }
import ./course { Course }
import ./design { Design }
import ./faces { faces_of }
import ./route { Route }

// A flight moves sideways, a turn takes both its flights with it, and the foot moves lengthwise.
pub type Grip = foot | flight(Int) | turn(Int)

const grid = 10
const magnet_reach = 30.0

pub fn grip_at(course: Course, station: F64) -> Grip {
  match course.piece_at(station) {
    :flight(index) => :flight(index)
    :turn(index) => :turn(index)
  }
}

// The route once a grip has been moved by `shift` millimeters. A move that `snaps` goes by whole
// centimeters, unless it comes near a wall or an edge of the opening, which it then lands on.
pub fn moved(design: Design, grip: Grip, shift: Vector, snaps: Bool = true) -> Route {
  course = Course(design)
  var route = copy design.route
  indexes: List<Int> = match grip {
    :foot => {
      pull = amount(design, 0, -course.flights[0].ahead, shift, snaps)
      return route.with_flight(0, route.flights[0] + pull)
    }
    :flight(index) => [index]
    :turn(index) => [index, index + 1]
  }

  // Another tab may have removed a turn since the grip was taken.
  if indexes.any(index => index >= route.flights.size) { return route }

  for index in indexes {
    sideways = course.flights[index].ahead.to_right()
    route = slide(route, course, index, amount(design, index, sideways, shift, snaps))
  }

  route
}

// How far the lower end of a flight goes in a direction.
fn amount(design: Design, index: Int, direction: Vector, shift: Vector, snaps: Bool) -> Int {
  wanted = shift.dot(direction)
  if not snaps { return polygon.round(wanted) }

  end = lower_end(design, index)
  (room, opening) = (design.house.room(), design.house.opening())
  var landings = List<F64>()
  for guide in [room.low, room.high, opening.low, opening.high] {
    landings.extend([(guide - end.from).dot(direction), (guide - end.to).dot(direction)])
  }

  landings.retain(landing => (landing - wanted).abs() <= magnet_reach)
  nearest = landings.min_by(landing => (landing - wanted).abs())
    else return polygon.round(wanted / F64(grid)) * grid
  polygon.round(nearest)
}

// The line across a flight's lower end, over the outsides of any strings.
fn lower_end(design: Design, index: Int) -> Segment {
  course = Course(design)
  var end = course.across(course.flights[index], course.flights[index].station)
  for face in faces_of(design, course) {
    if face.name.flight != index + 1 { continue }
    string = face.outward() * F64(design.strings.thickness)
    if face.name.side == :left { end.from += string } else { end.to += string }
  }

  end
}

// Moves a flight to its right, while its neighbors stretch or shrink to stay where they are. It
// stops when the one above can't shrink, and pushes the one below along when that one can't.
fn slide(route: Route, course: Course, index: Int, distance: Int) -> Route {
  var shift = course.flights[index].ahead.to_right() * F64(distance)
  var slid = copy route
  if course.flights.get(index + 1) is some(above) {
    slid =
      route.with_flight(index + 1, route.flights[index + 1] - polygon.round(shift.dot(above.ahead)))
    shift = above.ahead * F64(route.flights[index + 1] - slid.flights[index + 1])
  } else {
    offset = route.offset + polygon.round(shift.dot(route.arrival.along()))
    slid = Route(route.arrival, offset, route.lengths(), route.turns)
    shift = route.arrival.along() * F64(slid.offset - route.offset)
  }

  if index == 0 { return slid }
  below = course.flights[index - 1]
  slid.with_flight(index - 1, route.flights[index - 1] + polygon.round(shift.dot(below.ahead)))
}
