// Designs that several tests share.
import random { Rng }
import ../geometry/polygon { Bounds }
import ../geometry/vector { Segment, Vector }
import ./course { Course }
import ./design {
  BelowFloor, Design, House, Inset, Limits, RiseCount, Spread, Strings, Timber, Width,
  widest_spread,
}
import ./route { Edge, FlightLength, Hand, Offset, Route }
import ./stair { Stair, set_out }

// Twelve goings of 250 and thirteen rises of 200, from x = 500 to x = 3500. The opening begins at
// x = 1100, which is two fifths of the way over step 3.
pub fn straight() -> Design {
  Design {
    house: House {
      floor_height: 2600,
      floor_thickness: 200,
      room_x: 4500,
      room_y: 2000,
      opening_x: 2400,
      opening_y: 900,
      opening_left: 1100,
      opening_top: 0,
    },
    route: Route(:right, 0, [3000], []),
    width: 800,
    rise_count: 13,
  }
}

// Just one turn, which three steps of 30° fill. Its inner corner is at (900, 900).
pub fn three_winders() -> Design {
  Design {
    house: House { opening_x: 900, opening_y: 900 },
    route: Route(:right, 0, [0, 0], [:right]),
    width: 900,
    rise_count: 4,
  }
}

// Thirteen goings of 250 and fourteen rises of 200, whose strings just fit the opening.
pub fn straight_with_strings() -> Design {
  Design {
    house: House {
      floor_height: 2800,
      floor_thickness: 200,
      room_x: 5000,
      room_y: 2000,
      opening_x: 3500,
      opening_y: 1000,
      opening_left: 1000,
      opening_top: 500,
    },
    route: Route(:right, 50, [3250], []),
    width: 900,
    rise_count: 14,
    limits: Limits { rise: 200 },
    strings: Strings { is_on: true },
  }
}

// The first design, moved out from its two walls by a string's thickness.
pub fn quarter_turn_with_strings() -> Design {
  Design { route: Route(:right, 50, [1100, 1800], [:right]), strings: Strings { is_on: true } }
}

// That design, with other flights and turns.
pub fn with_flights(flights: [Int], turns: [Hand] = [:right]) -> Design {
  Design { ..quarter_turn_with_strings(), route: Route(:right, 50, flights, turns) }
}

// The same stair, with its strings cut level this far below the upper floor.
pub fn cut_below(design: Design, below_floor: BelowFloor) -> Design {
  Design { ..design, strings: Strings { ..design.strings, is_head_cut: true, below_floor } }
}

// The values that any stair can be made from, for tests to generate.
pub data Choices {
  house: House,
  arrival: Edge,
  offset: Offset,
  first: FlightLength,
  second: (Hand, FlightLength)?,
  third: (Hand, FlightLength)?,
  width: Width,
  rise_count: RiseCount,
  inset: Inset?,
  spread: Spread?,
  timber: Timber,
  limits: Limits,
  strings: Strings,
  seed: Int,
}

// Hardly any of the stairs that the page accepts are like a real one, so a test that calls this is
// run on one of each kind. Both have the strings that were chosen, which may be off.
pub fn Choices.design(self) -> Design {
  each(@as_chosen(), Design { ..lifelike(@seed), strings: @strings })
}

// The same two stairs, with their strings switched on or off.
pub fn Choices.with_strings(self) -> Design {
  Design { ..@design(), strings: Strings { ..@strings, is_on: true } }
}

pub fn Choices.without_strings(self) -> Design {
  Design { ..@design(), strings: Strings { ..@strings, is_on: false } }
}

fn Choices.as_chosen(self) -> Design {
  bends = [@second, @third].filter_map(bend => bend)
  lengths = [Int(@first)] + bends.map(bend => Int(bend.1))
  Design {
    house: @house,
    route: Route(@arrival, @offset, lengths, bends.map(bend => bend.0)),
    width: @width,
    rise_count: @rise_count,
    inset: @inset,
    spread: @spread,
    timber: @timber,
    limits: @limits,
    strings: @strings,
  }
}

// A stair that someone might build. It has one or two turns, a going of 220 to 290 and rises of 160
// to 210. Its opening's edge usually crosses a winder, and its limits are near what it achieves.
pub fn lifelike(seed: Int) -> Design {
  var rng = random.new(seed)
  var design = Design {
    width: rng.between(700, 1100),
    rise_count: rng.between(13, 18),
    inset: if rng.chance(0.5) { some(rng.between(270, 500)) } else { none },
    spread: if rng.chance(0.5) { some(rng.between(0, widest_spread)) } else { none },
    timber: Timber { nosing: rng.between(0, 60), is_grain_along_front: rng.chance(0.3) },
    limits: Limits {
      headroom: rng.between(1700, 2200),
      inner_end: rng.between(50, 160),
      going: rng.between(200, 260),
      rise: rng.between(180, 220),
      floor_at_foot: rng.between(500, 900),
    },
  }

  design.route = lifelike_route(design, edit rng)
  house_round(set_out(design), edit rng)
}

// A half turn round a narrow well, in an opening that's longer than the stair and wider than a
// flight. It arrives on the right, and its going is about 220 to 350.
pub fn tight_half_turn(seed: Int) -> Design {
  var rng = random.new(seed)
  hand = Hand.all[rng.below(2)]
  lengths = [rng.between(0, 600), rng.between(100, 130), rng.between(1800, 2200)]
  Design {
    house: House { floor_height: 2470, opening_x: 3600 },
    route: Route(:right, 0, lengths, [hand, hand]),
    width: rng.between(600, 1000),
    rise_count: 13,
    inset: rng.between(250, 400),
    spread: rng.between(0, 2),
  }
}

fn lifelike_route(design: Design, edit rng: Rng) -> Route {
  var turns = List<Hand>()
  for _ in 0..rng.between(1, 2) { turns.push(Hand.all[rng.below(2)]) }
  var route = Route(Edge.all[rng.below(4)], 0, List.filled(turns.size + 1, 0), turns)

  steps = design.rise_count - 1
  shortest = polygon.round(Course(Design { ..design, route }).length)
  var spare = rng.between(220 * steps + 1, 290 * steps - 1) - shortest

  // A flight is often left at its shortest, which puts winders at the foot or the head.
  var indexes = List.filled_by(route.flights.size, i => i)
  rng.shuffle(edit indexes)
  for index in indexes[1..] {
    share = if rng.chance(0.3) { 0 } else { rng.between(0, spare) }
    route = route.with_flight(index, route.flights[index] + share)
    spare -= share
  }

  route.with_flight(indexes[0], route.flights[indexes[0]] + spare)
}

// Puts a stair in a room that just holds it, or has some floor to spare.
fn house_round(stair: Stair, edit rng: Rng) -> Design {
  opening = opening_over(stair, edit rng)
  needed = polygon.bounds(opening.corners() + stair.steps.flat_map(step => step.outline))
  room = Bounds { low: needed.low - margins(edit rng), high: needed.high + margins(edit rng) }
  top = stair.steps[stair.steps.size - 1].back

  var design = copy stair.design
  design.route.offset = polygon.round(
    (polygon.bounds([top.from, top.to]).low - opening.low).dot(design.route.arrival.along())
  )
  design.house = House {
    floor_height: rng.between(160 * design.rise_count, 210 * design.rise_count),
    floor_thickness: rng.between(150, 350),
    room_x: polygon.round(room.extent().x),
    room_y: polygon.round(room.extent().y),
    opening_x: polygon.round(opening.extent().x),
    opening_y: polygon.round(opening.extent().y),
    opening_left: polygon.round(opening.low.x - room.low.x),
    opening_top: polygon.round(opening.low.y - room.low.y),
  }

  design
}

fn margins(edit rng: Rng) -> Vector {
  Vector(F64(max(0, rng.between(-600, 1200))), F64(max(0, rng.between(-600, 1200))))
}

// The opening takes in the steps above some winder, and reaches to a point within that winder. It
// stops at the edge where the stair arrives, and is never less than 500 deep.
fn opening_over(stair: Stair, edit rng: Rng) -> Bounds {
  winder = rng.choice(stair.steps.filter(step => step.is_tapered())) else panic("it has a turn")
  across = rng.float()
  spot = Segment(winder.front.at(across), winder.back.at(across)).at(rng.float())
  (top, outward) = (stair.steps[stair.steps.size - 1].back, stair.design.route.arrival.outward())

  var points: List<Vector> = [spot, top.from, top.to - outward * 500.0]
  if rng.chance(0.5) {
    points.extend(stair.steps[winder.number..].flat_map(step => step.outline))
  }

  polygon.bounds(points.map(point => {
    kept = point - outward * max(0.0, (point - top.from).dot(outward))
    Vector(kept.x.round(), kept.y.round())
  }))
}

pub fn is_at(point: Vector, x: F64, y: F64) -> Bool { (point - Vector(x, y)).length() < 0.1 }

test "lifelike stairs have real goings, and most have a winder that's partly under the ceiling" {
  var crossed = 0, shapes = Set<(Edge, List<Hand>)>()
  for seed in 0..200 {
    stair = set_out(lifelike(seed))
    expect 220.0 <= stair.going() <= 290.0 and stair.rises.all(rise => 160 <= rise <= 210)
    shapes.add((stair.design.route.arrival, stair.design.route.turns))

    opening = stair.design.house.opening()
    if stair.steps.any(step => step.is_tapered() and is_crossed(step.outline, opening)) {
      crossed += 1
    }
  }

  // There are six ways to turn, and four edges to arrive at.
  expect shapes.size == 24
  expect crossed >= 180
}

fn is_crossed(outline: [Vector], opening: Bounds) -> Bool {
  outline.any(corner => opening.overshoot(corner) > 1.0)
    and polygon.sides(outline).any(side => opening.overshoot(side.at(0.5)) < -1.0)
}
