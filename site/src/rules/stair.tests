import ./samples { Choices, is_at }
import ./survey

test "a straight stair has square steps" {
  stair = set_out(samples.straight())
  expect stair.going() == 250.0 and stair.pace() == 650
  expect stair.steps.all(step => not step.is_tapered() and step.inner_end() == 250)
  expect is_at(stair.steps[2].front.from, 1000.0, 0.0) and stair.steps[2].level == 600
}

test "with no flights to share the turn, its steps meet at the corner" {
  stair = set_out(samples.three_winders())
  expect stair.steps.map(step => step.inner_end()) == [0, 0, 0]

  // 900 × tan 30° is 519.6.
  expect is_at(stair.steps[1].front.from, 0.0, 380.4)
  expect is_at(stair.steps[1].back.from, 380.4, 0.0)
  expect stair.steps[1].outline.any(corner => is_at(corner, 0.0, 0.0))
}

test "no more steps are tapered than the limit calls for" {
  var design = Design {}
  design.limits.inner_end = 120
  stair = set_out(design)
  expect stair.narrowest_step().inner_end() >= 120

  design.spread = stair.spread - 1
  expect set_out(design).narrowest_step().inner_end() < 120
}

test "a spread tapers that many more steps on each side of the turn" {
  spread = each(0..=3)
  stair = set_out(Design { spread })

  // The going is 262, and the turn is from 1150 to 1818, so steps 5 to 7 touch it.
  tapered = stair.steps.filter(step => step.is_tapered()).map(step => step.number)
  expect tapered == List.filled_by(3 + 2 * spread, i => 5 - spread + i)
}

test "however it's fanned, each edge crosses the walking line at its station" (choices: Choices) {
  stair = set_out(choices.design())
  for i, step in stair.steps {
    even_share = stair.course.length / F64(stair.steps.size)
    expect step.front.distance_to(stair.course.walking_point(even_share * F64(i))) < 0.05
    expect step.back.distance_to(stair.course.walking_point(even_share * F64(i + 1))) < 0.05
  }
}

fn are_crossed(one: Segment, other: Segment) -> Bool {
  straddles(one, other) and straddles(other, one)
}

fn straddles(one: Segment, line: Segment) -> Bool {
  (start, end) = (line.offset_of(one.from), line.offset_of(one.to))
  min(start, end) < -polygon.hair and max(start, end) > polygon.hair
}

fn is_on_stair(course: Course, point: Vector) -> Bool {
  squares = course.turns.map(turn => polygon.bounds([turn.inner_corner, course.outer_corner(turn)]))
  runs = course.flights.map(flight => polygon.bounds([
    course.across(flight, flight.station).from,
    course.across(flight, flight.station + flight.length).to,
  ]))
  (squares + runs).any(piece => piece.overshoot(point) < polygon.hair)
}

test "the steps cover the flights and turns exactly, and no edges cross" (choices: Choices) {
  design = choices.design()
  stair = set_out(design)
  floor_area = design.width * (design.route.flights.sum() + design.width * design.route.turns.size)

  // The foot may be a few hundredths of a millimeter in, which is under 200 mm².
  expect stair.steps.sum(step => polygon.area(step.outline)).is_near(F64(floor_area), 200.0)
  for step in stair.steps {
    expect not are_crossed(step.front, step.back)
    for part in 0..=20 {
      expect is_on_stair(stair.course, step.front.at(F64(part) / 20.0))
    }
  }
}

test "the top step ends at the opening's edge" (choices: Choices) {
  stair = set_out(choices.design())
  (opening, outward) = (stair.design.house.opening(), stair.design.route.arrival.outward())
  edge = max(opening.low.dot(outward), opening.high.dot(outward))
  back = stair.steps[stair.steps.size - 1].back
  expect back.from.dot(outward).is_near(edge, 0.01) and back.to.dot(outward).is_near(edge, 0.01)
}

test "an inner end is the least distance between any points of the two edges" (choices: Choices) {
  step = set_out(choices.design()).narrowest_step()
  var least = F64.infinity()
  for i in 0..=100 {
    for j in 0..=100 {
      least = min(least, (step.front.at(F64(i) / 100.0) - step.back.at(F64(j) / 100.0)).length())
    }
  }

  // The points that were tried may miss the closest by half their spacing.
  missed_by = (step.front.length() + step.back.length()) / 200.0
  expect least - missed_by - 1.0 <= F64(step.inner_end()) <= least + polygon.hair
}

test "someone who walks down a going at a time lands on each edge" (choices: Choices) {
  design = choices.design()
  stair = set_out(design)
  for paces, step in stair.steps.reversed() {
    (from, to) = (stair.going() * F64(paces), stair.going() * F64(paces + 1))
    expect survey.distance(step.back, survey.walked_down(design, from)) < 0.001
    expect survey.distance(step.front, survey.walked_down(design, to)) < 0.001

    midway = survey.walked_down(design, (from + to) / 2.0)
    expect survey.is_inside(step.outline, midway)
    expect (stair.course.walking_point(step.station_at(0.5)) - midway).length() < 0.001
  }
}

test "every inner end is what a survey finds, rounded down" (choices: Choices) {
  for step in set_out(choices.design()).steps {
    expect F64(step.inner_end()) <= survey.inner_end(step) + 0.0101
    expect F64(step.inner_end()) > survey.inner_end(step) + 0.0099 - 1.0
  }
}

test "Auto fans the fewest steps that meet the limit, or that come closest" (choices: Choices) {
  design = Design { ..choices.design(), spread: none }
  stairs = List.filled_by(7, spread => set_out(Design { ..design, spread }))
  ends = stairs.map(stair => stair.narrowest_step().inner_end())
  wanted = min(design.limits.inner_end, ends.max() else panic("there are seven"))
  fewest = ends.find_where(end => end >= wanted) else panic("the deepest is among them")
  expect set_out(design).steps == stairs[fewest].steps
}
