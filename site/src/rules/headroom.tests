import ./checks
import ./design { Design, House }
import ./route { Route }
import ./samples { Choices }
import ./stair { set_out }
import ./survey

fn headrooms(design: Design) -> List<Int?> {
  stair = set_out(design)
  stair.steps.map(step => pinch(stair, step)?.headroom)
}

test "headroom is least on the pitch line, right under the opening's edge" {
  // The ceiling is at 2400. Two fifths of the way over step 3, the pitch line is at 680.
  expect headrooms(samples.straight())[..5] == [2000, 1800, 1720, none, none]
}

test "the side view is told where the ceiling ends, and where it begins again" {
  stair = set_out(samples.straight())
  expect pinch(stair, stair.steps[2]) is some(place) and place.station.is_near(600.0, 0.01)

  // This half turn starts at x = 2700 in the open, and passes under the ceiling at x = 2100.
  var design = Design { route: Route(:right, 0, [1500, 100, 1500], [:right, :right]), spread: 0 }
  (design.house.opening_left, design.house.opening_x, design.house.opening_y) = (2100, 600, 1800)
  turned = set_out(design)
  expect cover(turned, turned.steps[1]) is some(part)
    and turned.steps[1].station_at(part.from).is_near(600.0, 0.01)
}

test "an edge that's exactly over a step's front leaves that step open" {
  var design = samples.straight()
  (design.house.opening_left, design.house.opening_x) = (1000, 2500)
  expect headrooms(design)[..3] == [2000, 1800, none]
}

test "a stair that's a millimeter wider than its opening runs into the floor above" {
  var design = samples.straight()
  design.width = 900
  expect headrooms(design)[11] is none
  design.width = 901
  expect headrooms(design)[11] == -200
}

test "an edge just in front of the stair counts against the first step" {
  var design = samples.straight()
  (design.house.opening_left, design.house.opening_x) = (450, 3050)
  expect headrooms(design)[..2] == [2240, none]
  (design.house.opening_left, design.house.opening_x) = (200, 3300)
  expect headrooms(design)[0] is none
}

test "no step is given more headroom than there is over any of its corners" (choices: Choices) {
  stair = set_out(choices.design())
  house = stair.design.house
  for step in stair.steps {
    if step.outline.any(corner => house.opening().overshoot(corner) > polygon.hair) {
      found = pinch(stair, step) else panic("step {step.number} is under the ceiling")
      over_tread = house.ceiling() - step.level
      expect over_tread - stair.rises[step.number] <= found.headroom <= over_tread
    }
  }
}

test "the very tip of a winder counts, if it's under the ceiling" {
  design = Design { route: Route(:left, 0, [1, 0], [:right]), width: 550, rise_count: 10 }
  expect headrooms(design)[8] == -240
}

test "a winder is measured at its wide end, where the walking line is already in the open" {
  var design = samples.three_winders()
  (design.house.opening_left, design.house.opening_x) = (100, 800)

  // The last of the ceiling is over (100, 0), which is 379.4 past the kite's front and 242.8 short
  // of its back. So the pitch line is at 1391 + 696 × 0.6098, and the ceiling is at 2543.
  expect headrooms(design)[1..] == [727, none]
}

test "each step has the headroom that a survey finds, or is open in both" (choices: Choices) {
  expect_as_surveyed(choices.design())
}

fn expect_as_surveyed(design: Design) {
  stair = set_out(design)
  for step in stair.steps {
    (found, surveyed) = (pinch(stair, step), survey.headroom(stair, step))
    expect (found is none) == (surveyed is none)
    if found is some(place) and surveyed is some(exact) {
      expect exact - 1.0 <= F64(place.headroom) <= exact + 2.0 * polygon.hair
    }
  }
}

test "an opening that's cut exactly to the stair leaves its steps open" (seed: Int) {
  var design = samples.lifelike(seed)
  footprint = polygon.bounds(set_out(design).steps.flat_map(step => step.outline))
  moved_by = footprint.low - design.house.opening().low
  design.route.offset -= polygon.round(moved_by.dot(design.route.arrival.along()))
  design.house.opening_x = polygon.round(footprint.extent().x)
  design.house.opening_y = polygon.round(footprint.extent().y)

  // A half turn's foot may reach past the edge that it arrives at, where no opening can follow it.
  stair = set_out(design)
  top = stair.steps[stair.steps.size - 1].back
  for step in stair.steps {
    is_past_top = step.outline.any(corner => survey.depth_past(top, corner) > 0.001)
    expect (cover(stair, step) is none) == not is_past_top
  }
}

test "nobody on the walking line has less headroom than their step is given" (choices: Choices) {
  expect_clear_walk(choices.design())
}

test "a tight half turn's headroom isn't overstated, wherever the opening's edge crosses its well" (
  seed: Int,
) {
  var design = samples.tight_half_turn(seed)
  (well, spare) = (design.route.flights[1], design.house.opening_y - design.width)

  // This much of the well is under the opening, beside the top flight.
  for open_part in 0..=well by 10 {
    design.route.offset = if design.route.turns[1] == :left { open_part } else { spare - open_part }
    expect_clear_walk(design)
    expect_as_surveyed(design)
  }
}

fn expect_clear_walk(design: Design) {
  (stair, house) = (set_out(design), design.house)
  for step in stair.steps {
    given = pinch(stair, step)?.headroom
    for percent in 1..100 {
      fraction = F64(percent) / 100.0
      place = stair.course.walking_point(step.station_at(fraction))
      if not survey.has_ceiling(house, place) { continue }
      clear = F64(house.ceiling() - step.level) - F64(stair.rises[step.number]) * fraction
      expect given is some(height) and F64(height) <= clear + polygon.hair
    }
  }
}

test "a step that runs on far past a turn is measured at its back" {
  design = Design { route: Route(:right, 0, [0, 3000], [:right]), rise_count: 3 }

  // The opening's edge is 667.6 + 300 into a going of 1833.8. So someone on the walking line has
  // only 1126, where the distances to the step's edges would promise 1156.
  expect headrooms(design) == [2543 - 927 - 928, none]
}

test "a winder that spans a narrow well is named if the walking line is short of headroom" {
  var design = Design {
    house: House { floor_height: 2660, opening_x: 3600 },
    route: Route(:right, 40, [0, 100, 2521], [:left, :left]),
    width: 882,
    rise_count: 14,
    inset: 258,
    spread: 0,
  }

  // The walking line comes out from under the ceiling 405.3 + 60 from the foot, which is 0.763 of
  // the way over step 2. The pitch line is then at 524.9, and the ceiling is at 2420.
  expect headrooms(design)[1] == 1895
  design.limits.headroom = 1896
  expect checks.inspect(set_out(design)).names(:low, 2)
}

test "a long winder that spans the well has no more headroom than its walking line" {
  house = House { floor_height: 1000, floor_thickness: 20, opening_x: 550, opening_y: 613 }
  route = Route(:right, 0, [6787, 100, 0], [:right, :right])
  design = Design { house, route, width: 550, rise_count: 13, inset: 443, spread: 0 }

  // The edge is 695.9 + 63 from the top, which is 0.1 of a going of 689.9 before the back of step
  // 11. So the pitch line is at 846 + 77 × 0.9, and the ceiling is at 980.
  expect headrooms(design)[10] == 64
}
