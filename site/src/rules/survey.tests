// Slow and plain ways to measure a stair, for tests to compare the page's figures with. They take
// the steps and the walking line as they're set out, but share none of the page's code for
// measuring.
import math { pi }
import ../geometry/vector { Segment, Vector }
import ./design { Design, House }
import ./route { Hand }
import ./stair { Stair, Step }

// How far a point is past an edge's line, as one climbs.
pub fn depth_past(edge: Segment, point: Vector) -> F64 {
  (point - edge.from).cross(edge.to - edge.from) / (edge.to - edge.from).length()
}

// How far a point is beyond an edge's ends, along its line. It's negative between them.
pub fn beyond_ends(edge: Segment, point: Vector) -> F64 {
  run = edge.to - edge.from
  max((edge.from - point).dot(run), (point - edge.to).dot(run)) / run.length()
}

pub fn distance(edge: Segment, point: Vector) -> F64 {
  if edge.from != edge.to and beyond_ends(edge, point) < 0.0 {
    return depth_past(edge, point).abs()
  }

  min((point - edge.from).length(), (point - edge.to).length())
}

pub fn sides(outline: [Vector]) -> List<Segment> {
  List.filled_by(outline.size, i => Segment(outline[i], outline.get(i + 1) else outline[0]))
}

// The straight pieces of a line that doesn't close.
pub fn pieces(line: [Vector]) -> List<Segment> { sides(line)[..line.size - 1] }

// A ray from a point that's inside crosses the outline an odd number of times.
pub fn is_inside(outline: [Vector], point: Vector) -> Bool {
  crossings = sides(outline).count(side => {
    (from, to) = (side.from - point, side.to - point)
    (from.y > 0.0) != (to.y > 0.0) and from.cross(to) / (to.y - from.y) > 0.0
  })

  crossings % 2 == 1
}

pub fn is_on(outline: [Vector], point: Vector) -> Bool {
  sides(outline).any(side => distance(side, point) < 0.05)
}

// A point that's within a micrometer of the opening's edge is under the opening.
pub fn has_ceiling(house: House, point: Vector) -> Bool {
  (x, y) = (point.x - F64(house.opening_left), point.y - F64(house.opening_top))
  x < -0.001 or y < -0.001 or x > F64(house.opening_x) + 0.001 or y > F64(house.opening_y) + 0.001
}

// The corners that have ceiling over them, and the places where the sides come out from under it.
fn covered_places(house: House, outline: [Vector]) -> List<Vector> {
  var places = List<Vector>()
  for side in sides(outline) + sides(outline.reversed()) {
    if not has_ceiling(house, side.from) { continue }
    places.push(side.from)
    if has_ceiling(house, side.to) { continue }

    var covered = side.from, open = side.to
    for _ in 0..50 {
      middle = (covered + open) / 2.0
      if has_ceiling(house, middle) { covered = middle } else { open = middle }
    }

    places.push(covered)
  }

  places
}

// The most of a rise that the pitch line has climbed, anywhere under the ceiling between two edges.
fn most_climbed(house: House, front: Segment, back: Segment, outline: [Vector]) -> F64? {
  fractions = covered_places(house, outline).map(place => {
    (done, to_go) = (depth_past(front, place).abs(), depth_past(back, place).abs())
    if done + to_go < 0.01 { 1.0 } else { done / (done + to_go) }
  })

  fractions.max()
}

// The most of a going that someone has walked over a step while they're under the ceiling.
fn most_walked(stair: Stair, step: Step) -> F64 {
  places = List.filled_by(33, part => F64(part) / 32.0)
  var walked = places.last_where(place => is_covered(stair, step, place)) else 0.0
  for halvings in 6..30 {
    further = walked + 1.0 / F64(1 << halvings)
    if further <= 1.0 and is_covered(stair, step, further) { walked = further }
  }

  walked
}

fn is_covered(stair: Stair, step: Step, walked: F64) -> Bool {
  goings_to_top = F64(stair.steps.size - step.number + 1) - walked
  has_ceiling(stair.design.house, walked_down(stair.design, stair.going() * goings_to_top))
}

// A step's headroom as README.md defines it, before any rounding.
pub fn headroom(stair: Stair, step: Step) -> F64? {
  house = stair.design.house
  ceiling = F64(house.floor_height - house.floor_thickness)
  if most_climbed(house, step.front, step.back, step.outline) is some(fraction) {
    rise = (stair.steps.get(step.number)?.level else house.floor_height) - step.level
    is_sprawling = step.is_tapered() and stair.going() > stair.course.inset * pi / 2.0
    climbed = if is_sprawling { 1.0 } else { max(fraction, most_walked(stair, step)) }
    return ceiling - F64(step.level) - F64(rise) * climbed
  }

  if step.number > 1 { return none }
  pace = stair.course.flights[0].ahead * F64(step.going) / 1000.0
  (start, foot) = (Segment(step.front.from - pace, step.front.to - pace), step.front)
  fraction = try most_climbed(house, start, foot, [start.from, start.to, foot.to, foot.from])
  ceiling - F64(step.level) * fraction
}

// The distance from a point of the front edge to the back one falls and then rises, so its least
// can be closed in on.
pub fn inner_end(step: Step) -> F64 {
  var left = step.front.from, right = step.front.to
  for _ in 0..60 {
    third = (right - left) / 3.0
    if distance(step.back, left + third) < distance(step.back, right - third) {
      right -= third
    } else {
      left += third
    }
  }

  distance(step.back, left)
}

// Where someone is who has walked this far down from the upper floor, by the design's figures
// alone.
pub fn walked_down(design: Design, length: F64) -> Vector {
  (route, half) = (design.route, F64(design.width) / 2.0)
  turns_one_way = Set.of(route.turns).size == 1
  radius = if turns_one_way and design.inset is some(inset) { F64(inset) } else { half }
  (top, facing) = top_of(design)
  var at = top, down = facing, to_go = length
  if turns_one_way { at += toward_turn(route.turns[0], down) * (half - radius) }

  for index, hand in reverse route.turns {
    run = F64(route.flights[index + 1])
    if to_go <= run { break }
    inward = toward_turn(hand, down)
    angle = min((to_go - run) / radius, pi / 2.0)
    at += down * (run + radius * angle.sin()) + inward * radius * (1.0 - angle.cos())
    to_go -= run + radius * angle
    down = inward
  }

  at + down * to_go
}

// A turn that's to the right on the way up is to the left on the way down.
fn toward_turn(hand: Hand, down: Vector) -> Vector {
  if hand == :right { Vector(down.y, -down.x) } else { Vector(-down.y, down.x) }
}

// The middle of the stair's top end, and the way down from it.
fn top_of(design: Design) -> (Vector, Vector) {
  house = design.house
  (x, y) = (F64(house.opening_left), F64(house.opening_top))
  along = F64(design.route.offset) + F64(design.width) / 2.0
  match design.route.arrival {
    :top => (Vector(x + along, y), Vector(0.0, 1.0))
    :right => (Vector(x + F64(house.opening_x), y + along), Vector(-1.0, 0.0))
    :bottom => (Vector(x + along, y + F64(house.opening_y)), Vector(0.0, -1.0))
    :left => (Vector(x, y + along), Vector(1.0, 0.0))
  }
}
