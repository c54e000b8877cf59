// The flights and turns of a stair. A route hangs from an edge of the opening, so no change to it
// can leave the top step short of the upper floor.
import json { Json }
import ../geometry/vector { Vector }

// The way that someone turns as they climb.
pub type Hand = left | right

// A side of the opening, as it's seen on the plan.
pub type Edge = top | right | bottom | left

pub const longest_flight = 10_000

// With a third turn, a stair could pass over itself.
pub const most_turns = 2

// Two turns have at least this between them, with strings or without. In a half turn that's the
// well, and thick strings need a wider one, which clashes.stet checks.
const narrowest_well = 100

const shortest_straight_stair = 300

pub type FlightLength = Int where 0 <= it <= longest_flight
pub type Offset = Int where -longest_flight <= it <= longest_flight

// Flights and turns are listed from the foot, and there's a flight on each side of every turn,
// though its length may be 0.
pub data Route {
  arrival: Edge,

  // How far the stair is along that edge, from its top or left end.
  offset: Offset,

  flights: List<FlightLength>,
  turns: List<Hand>,
} where is_route(flights, turns.size)

pub Route is Json
pub Hand is Json
pub Edge is Json

fn is_route(flights: [FlightLength], turn_count: Int) -> Bool {
  if turn_count > most_turns or flights.size != turn_count + 1 { return false }
  for index, length in flights {
    if length < shortest_flight(index, turn_count) { return false }
  }

  true
}

fn shortest_flight(index: Int, turn_count: Int) -> Int {
  if turn_count == 0 { return shortest_straight_stair }
  if 0 < index < turn_count { narrowest_well } else { 0 }
}

// The route that's nearest to these lengths, whatever they are.
pub fn Route.new(arrival: Edge, offset: Int, lengths: [Int], turns: [Hand]) -> Route {
  require turns.size <= most_turns and lengths.size == turns.size + 1

  var flights = List<FlightLength>()
  for index, length in lengths {
    flights.push(length.clamp(shortest_flight(index, turns.size), longest_flight))
  }

  Route { arrival, offset: offset.clamp(-longest_flight, longest_flight), flights, turns }
}

pub fn Route.has_inner_edge(self) -> Bool { @turns.has(:left) != @turns.has(:right) }

pub fn Route.is_half_turn(self) -> Bool { @turns.size == 2 and @has_inner_edge() }

// The direction in which this edge faces out of the opening.
pub table Edge.outward(self) -> Vector {
  :top    => Vector(0.0, -1.0)
  :right  => Vector(1.0, 0.0)
  :bottom => Vector(0.0, 1.0)
  :left   => Vector(-1.0, 0.0)
}

// The direction in which an offset is measured along this edge.
pub table Edge.along(self) -> Vector {
  :top or :bottom => Vector(1.0, 0.0)
  :left or :right => Vector(0.0, 1.0)
}

// Where this hand points, for someone who faces `ahead`.
pub fn Hand.of(self, ahead: Vector) -> Vector {
  if self == :right { ahead.to_right() } else { -ahead.to_right() }
}

pub fn Route.with_flight(self, index: Int, length: Int) -> Route {
  var lengths = @lengths()
  lengths[index] = length
  Route(@arrival, @offset, lengths, @turns)
}

// Puts a turn in the middle of the lowest flight, in place of an `arc` of its length, so that the
// going stays about as it was.
pub fn Route.with_another_turn(self, arc: Int) -> Route {
  if @turns.size == most_turns { return self }
  rest = @flights[0] - arc
  hand = @turns.first() else Hand.right
  Route(@arrival, @offset, [rest - rest / 2, rest / 2] + @lengths()[1..], [hand] + @turns)
}

// Straightens a turn out, which joins the flights on each side of it.
pub fn Route.without_turn(self, index: Int, arc: Int) -> Route {
  var lengths = @lengths()
  upper = lengths.remove(index + 1)
  lengths[index] += arc + upper
  Route(@arrival, @offset, lengths, @turns[..index] + @turns[index + 1..])
}

pub fn Route.lengths(self) -> List<Int> { @flights.map(length => Int(length)) }
