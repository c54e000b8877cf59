// Where a route lies on the plan, and the line that people walk up it. A station is a distance
// along that line, from the foot.
import math { pi }
import ../geometry/polygon
import ../geometry/vector { Segment, Vector }
import ./design { Design }
import ./route { Hand }
import ./spacing { Micrometers }

pub data Flight {
  // The middle of its lower end.
  start: Vector,

  ahead: Vector,
  length: F64,
  station: F64,
}

// The square between two flights. The walking line goes round its inner corner in a quarter circle.
pub data Turn {
  hand: Hand,
  inner_corner: Vector,

  // The direction of the flight below, and the one from that flight's inner edge to its outer.
  ahead: Vector,
  outward: Vector,

  station: F64,
}

pub data Course { flights: List<Flight>, turns: List<Turn>, width: F64, inset: F64, length: F64 }

pub type Piece = flight(Int) | turn(Int)

// The length of the walking line through one turn.
pub fn arc_length(inset: F64) -> F64 { inset * pi / 2.0 }

// The length of a design's walking line, as README.md describes it. It's the flights, and a quarter
// of a circle for each turn.
pub spec fn walking_line(design: Design) -> F64 {
  claim 0.0 <= result <= 34_000.0

  F64(design.route.flights.sum()) + F64(design.route.turns.size) * (radius(design) * 1.57079633)
}

spec fn radius(design: Design) -> F64 {
  turns = design.route.turns
  is_one_way = turns.size == 1 or (turns.size == 2 and turns[0] == turns[1])
  if is_one_way and design.inset is some(inset) { F64(inset) } else { F64(design.width) / 2.0 }
}

fn line_length(design: Design) -> F64 {
  claim (result - walking_line(design)).abs() <= 0.0001
  claim 300.0 <= result <= 33_000.0

  (route, inset) = (design.route, design.walking_inset())
  prove identical(inset, radius(design))
  prove 200.0 <= inset <= 750.0
  prove 0 <= route.flights.sum() <= 30_000
  prove route.turns.size > 0 or route.flights.sum() >= 300
  proof line_is_close(route.flights.sum(), route.turns.size, inset)
  F64(route.flights.sum()) + F64(route.turns.size) * arc_length(inset)
}

proof fn line_is_close(straight: Int, turns: Int, inset: F64) {
  require 0 <= straight <= 30_000, 0 <= turns <= 2, 200.0 <= inset <= 750.0
  require turns > 0 or straight >= 300

  spec length = F64(straight) + F64(turns) * arc_length(inset)
  claim (length - (F64(straight) + F64(turns) * (inset * 1.57079633))).abs() <= 0.0001
  claim 300.0 <= length <= 33_000.0
}

// Lays the route out from the top down, since that's the end that's fixed.
pub fn Course.new(design: Design) -> Course {
  claim identical(result.length, line_length(design))

  (route, width, inset) = (design.route, F64(design.width), design.walking_inset())
  var course = Course { flights: [], turns: [], width, inset, length: line_length(design) }
  var at = head(design), ahead = route.arrival.outward()

  for index, run in reverse route.flights {
    station = F64(route.flights[..index].sum()) + F64(index) * arc_length(inset)
    at -= ahead * F64(run)
    course.flights.insert(0, Flight { start: at, ahead, length: F64(run), station })
    if index == 0 { break }

    hand = route.turns[index - 1]
    (inner_corner, outward) = (at + hand.of(ahead) * width / 2.0, -ahead)
    ahead = -hand.of(ahead)
    at = inner_corner + outward * width / 2.0
    turn = Turn { hand, inner_corner, ahead, outward, station: station - arc_length(inset) }
    course.turns.insert(0, turn)
  }

  course
}

// The middle of the stair's top end, on the opening's edge.
fn head(design: Design) -> Vector {
  (opening, edge) = (design.house.opening(), design.route.arrival)
  corner = match edge {
    :top | :left => opening.low
    :right => Vector(opening.high.x, opening.low.y)
    :bottom => Vector(opening.low.x, opening.high.y)
  }

  corner + edge.along() * (F64(design.route.offset) + F64(design.width) / 2.0)
}

pub fn Course.micrometers(self) -> Micrometers {
  claim if 300.0 <= @length <= 33_000.0 {
    299_999 <= result <= 33_000_001 and (F64(result) / 1000.0 - @length).abs() <= 0.001
  }

  polygon.round(@length * 1000.0)
}

pub fn Course.arc(self) -> F64 { arc_length(@inset) }

pub fn Course.outer_corner(self, turn: Turn) -> Vector {
  turn.inner_corner + (turn.ahead + turn.outward) * @width
}

// The side of a flight that's on the inside of the turn below it, or for the lowest, above it.
pub fn Course.inner_side(self, index: Int) -> Hand {
  @turns.get(max(index - 1, 0))?.hand else :right
}

pub fn Course.piece_at(self, station: F64) -> Piece {
  for index, turn in @turns {
    if station <= turn.station { return :flight(index) }
    if station < turn.station + @arc() { return :turn(index) }
  }

  :flight(@turns.size)
}

// The line that goes squarely across a flight at a station, from its left side to its right.
pub fn Course.across(self, flight: Flight, station: F64) -> Segment {
  middle = flight.start + flight.ahead * (station - flight.station)
  half = flight.ahead.to_right() * @width / 2.0
  Segment(middle - half, middle + half)
}

pub fn Course.walking_point(self, station: F64) -> Vector {
  match @piece_at(station) {
    :flight(index) => {
      from_left = if @inner_side(index) == :left { @inset } else { @width - @inset }
      @across(@flights[index], station).at(from_left / @width)
    }
    :turn(index) => {
      turn = @turns[index]
      angle = (station - turn.station) / @inset
      turn.inner_corner + (turn.outward * angle.cos() + turn.ahead * angle.sin()) * @inset
    }
  }
}
