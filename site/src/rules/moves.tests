import ./samples { Choices }

// The offset, and then the flights.
fn after(grip: Grip, x: F64, y: F64, design: Design = Design {}) -> List<Int> {
  route = moved(design, grip, Vector(x, y))
  [Int(route.offset)] + route.lengths()
}

// The first design climbs the left wall for 1150, and then the top wall for 1850.
expect after(:foot, 500.0, 123.0) == [0, 1270, 1850]
expect after(:foot, 0.0, -5000.0) == [0, 0, 1850]
expect after(:flight(0), 204.0, 900.0) == [0, 1150, 1650]
expect after(:flight(1), 900.0, 96.0) == [100, 1050, 1850]
expect after(:turn(0), 200.0, 100.0) == [100, 1050, 1650]

test "a flight clings to a wall, and lands exactly on the opening's edge" {
  expect after(:turn(0), 25.0, -25.0) == [0, 1150, 1850]
  var design = Design {}
  design.house.opening_y = 1553
  expect after(:flight(1), 0.0, 680.0, design: design) == [703, 447, 1850]
}

test "with strings, a flight clings by their outsides, and the foot by its own edge" {
  var design = Design {}
  design.strings.is_on = true
  expect after(:flight(1), 0.0, 40.0, design: design) == [50, 1100, 1850]
  expect after(:turn(0), 25.0, 25.0, design: design) == [50, 1100, 1800]
  expect after(:flight(1), 0.0, 675.0, design: design) == [650, 500, 1850]
  expect after(:foot, 0.0, 880.0, design: design) == [0, 2050, 1850]
}

test "a flight stops once the one above it is used up" {
  design = Design { route: Route(:right, 0, [900, 200, 400], [:right, :right]) }
  expect after(:flight(1), 700.0, 0.0, design: design) == [0, 500, 200, 0]
}

test "a top flight that can go no further stops stretching the one below" {
  design = Design { route: Route(:right, -9900, [1150, 1850], [:right]) }
  expect after(:flight(1), 0.0, -500.0, design: design) == [-10_000, 1250, 1850]
}

test "a turn follows the pointer, and the other one only slides in line" (choices: Choices) {
  design = choices.design()
  if design.route.flights.any(length => not (200 <= length <= 9000)) { return }
  shift = Vector(37.0, -53.0)

  // The top turn stops where the offset's range ends.
  along = design.route.arrival.along()
  offset = F64(design.route.offset) + shift.dot(along)
  past_range = along * (offset - offset.clamp(-10_000.0, 10_000.0))

  for index, turn in Course(design).turns {
    now = Course(Design { ..design, route: moved(design, :turn(index), shift, snaps: false) })
    lost = if index == now.turns.size - 1 { past_range } else { Vector {} }
    expect now.turns[index].inner_corner == turn.inner_corner + shift - lost
    if now.turns.size == 2 {
      drift = now.turns[1 - index].inner_corner - Course(design).turns[1 - index].inner_corner
      expect drift.dot(now.flights[1].ahead) == 0.0
    }
  }
}
