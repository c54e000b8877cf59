import ../geometry/vector { Vector }
import ./checks
import ./design { House, Strings }
import ./route { Hand, Route }
import ./samples { Choices }
import ./stair { set_out }
import ./survey

fn named(design: Design) -> List<(Text, Clash)> {
  stair = set_out(design)
  report = checks.inspect(stair)
  strings.develop(stair).filter_map(
    string => report.clash(string.face.name).map(clash => (string.face.name.text(), clash))
  )
}

expect named(samples.quarter_turn_with_strings()).is_empty()

test "a string may touch the opening's edge on either side, but not pass it" {
  var design = samples.straight_with_strings()
  design.route.offset = 51
  expect named(design) == [("Right 1", :upper_floor)]
  design.route.offset = 50
  design.strings.thickness = 51
  expect named(design) == [("Left 1", :upper_floor), ("Right 1", :upper_floor)]
}

test "a string may pass under the ceiling, and touch it" {
  // The top edges are 251.2 high at the foot, which is at x = 1250, and climb by 4 in 5.
  var design = samples.straight_with_strings()
  (design.house.opening_left, design.house.opening_x) = (4000, 500)
  design.house.floor_thickness = 2800 - 2452
  expect named(design).is_empty()
  design.house.floor_thickness += 1
  expect named(design).size == 2
}

test "a string that's cut off at the ceiling passes under the upper floor" {
  var design = samples.cut_below(samples.straight_with_strings(), 99)
  (design.house.floor_thickness, design.route.offset) = (100, 49)
  expect named(design) == [("Left 1", :upper_floor)]
  design.strings.below_floor = 100
  expect named(design).is_empty() and checks.inspect(set_out(design)).fits()
}

test "a cut that's held above the ceiling still strikes the upper floor" {
  // It's wanted at 2500, and held at 2640.
  var design = samples.cut_below(samples.straight_with_strings(), 300)
  (design.house.floor_thickness, design.route.offset) = (161, 49)
  expect named(design) == [("Left 1", :upper_floor)]
  design.house.floor_thickness = 160
  expect named(design).is_empty()
}

test "an outer mitre in the wall names both its strings" {
  var design = samples.quarter_turn_with_strings()
  design.route.flights[1] = 1801
  expect named(design) == [("Left 1", :wall), ("Left 2", :wall)]
}

test "with no top flight, the inner string stands past the opening's edge" {
  var design = samples.quarter_turn_with_strings()
  (design.house.opening_y, design.route) = (2900, Route(:right, 50, [1900, 0], [:right]))
  expect named(design) == [("Right 1", :upper_floor)]
}

test "only a half turn with strings has a well to be too narrow" {
  (second, is_on) = (each<Hand>(:left, :right), each(true, false))
  route = Route(:right, 0, [850, 159, 1600], [:left, second])
  design = Design { route, strings: Strings { is_on, thickness: 80 } }
  expect is_well_too_narrow(design) == (is_on and second == :left)
  expect not is_well_too_narrow(Design { ..design, route: route.with_flight(1, 160) })
}

test "the strings that are named are those that a survey finds no room for" (choices: Choices) {
  expect_surveyed(choices.with_strings())
}

test "strings are named rightly where they come close to the walls and the opening" (
  seed: Int,
  sizes: Strings,
  spare: (u8, u8),
) {
  // The room and the opening are widened on each side, by about as much as a string needs.
  var design = Design { ..samples.lifelike(seed), strings: Strings { ..sizes, is_on: true } }
  (wider, apart) = (sizes.thickness - 1 + Int(spare.0 % 3), Int(spare.1 % 2))
  edit house = design.house
  (house.opening_x, house.opening_y) = (house.opening_x + 2 * wider, house.opening_y + 2 * wider)
  (house.opening_left, house.opening_top) = (house.opening_left + apart, house.opening_top + apart)
  (house.room_x, house.room_y) =
    (house.room_x + 2 * (wider + apart), house.room_y + 2 * (wider + apart))
  design.route.offset += wider
  expect_surveyed(design)
}

test "strings are named rightly where they're cut close to the ceiling" (seed: Int, spare: u8) {
  var design = samples.cut_below(samples.lifelike(seed), 99 + Int(spare % 3))
  (design.strings.is_on, design.house.floor_thickness) = (true, 100)
  expect_surveyed(design)
}

// Walks round each string's sawn outline, at several depths.
fn expect_surveyed(design: Design) {
  (stair, house, thickness) = (set_out(design), design.house, F64(design.strings.thickness))
  report = checks.inspect(stair)
  for string in strings.develop(stair) {
    (face, outline) = (string.face, string.outline(design.strings.thickness))
    var is_walled = false, highest = 0.0

    // A very short string comes to a point, where one mitre or two run out of it.
    for depth in [0.0, thickness, face.length, face.length / 2.0]
        + by_opening(house, face.start, face.outward()) {
      if not (0.0 <= depth <= thickness) { continue }
      (from, to) = (-face.lower.overrun * depth, face.length + face.upper.overrun * depth)
      for point in points_at(outline, [from, to] + by_opening(house, face.start, face.ahead)) {
        if not (from - 1e-6 <= point.x <= to + 1e-6) { continue }
        at = face.at(point.x, depth: depth)
        past = max(max(-at.x, at.x - F64(house.room_x)), max(-at.y, at.y - F64(house.room_y)))
        if past > 0.1 { is_walled = true }
        if survey.has_ceiling(house, at) { highest = max(highest, point.y) }
      }
    }

    clash = report.clash(face.name)
    expect (clash == :wall) == is_walled
    if is_walled or highest.is_near(F64(house.ceiling()), 0.5) { continue }
    expect (clash == :upper_floor) == (highest > F64(house.ceiling()))
    if clash is not none { expect not report.fits() }
  }
}

// The distances in a direction that are just each side of the opening's edges.
fn by_opening(house: House, start: Vector, direction: Vector) -> List<F64> {
  edges = [house.opening().low, house.opening().high].map(corner => (corner - start).dot(direction))
  edges.flat_map(edge => [edge - 0.002, edge + 0.002])
}

// An outline's corners, and where it's at each of some distances along its face.
fn points_at(outline: [Vector], places: [F64]) -> List<Vector> {
  var points: List<Vector> = outline
  for side in survey.sides(outline) {
    for x in places {
      fraction = (x - side.from.x) / (side.to.x - side.from.x)
      if 0.0 <= fraction <= 1.0 { points.push(side.at(fraction)) }
    }
  }

  points
}
