// Headroom is measured plumb, from the pitch line up to the ceiling. The pitch line joins the
// steps' front edges, so over each step it climbs by the next rise. Every part of a step's width
// counts, since people don't all keep to the walking line.
import ../geometry/polygon { Bounds }
import ../geometry/vector { Segment, Vector }
import ./design { House }
import ./route { Edge }
import ./stair { Stair, Step }

// What's less than this far past the opening's edge only grazes it.
const graze = 0.001

// The part of a step that has ceiling over it, in fractions of the way from its front to its back.
pub data Cover { from: F64, to: F64 }

// The place on a step that has the least headroom.
pub data Pinch { station: F64, pitch_height: Int, headroom: Int }

// None of the step's corners is a micrometer or more outside the opening.
pub spec fn is_open(house: House, step: Step) -> Bool {
  (left, top) = (F64(house.opening_left), F64(house.opening_top))
  (right, bottom) = (left + F64(house.opening_x), top + F64(house.opening_y))
  not any corner in step.outline {
    left - corner.x >= 0.001
      or corner.x - right >= 0.001
      or top - corner.y >= 0.001
      or corner.y - bottom >= 0.001
  }
}

// It's none if all of the step is under the opening.
pub fn cover(stair: Stair, step: Step) -> Cover? {
  claim (result is none) == is_open(stair.design.house, step)
  claim if result is some(covered) { 0.0 <= covered.to <= 1.0 }

  beyond = corners_outside(stair.design.house.opening(), step.outline)
  fractions = beyond.map(corner => progress(step, corner))
  (from, to) = (try fractions.min(), try fractions.max())
  if is_sprawling(stair, step) { return Cover { from, to: 1.0 } }
  Cover { from, to: max(to, walked_under_ceiling(stair, step) else to) }
}

// How far over a step the walking line last has ceiling above it. Across a narrow well, that can be
// a little further than the distances to the step's edges make it.
fn walked_under_ceiling(stair: Stair, step: Step) -> F64? {
  claim if result is some(fraction) { 0.0 <= fraction <= 1.0 }

  // The line can only double back at the top of a turn. So beyond the last of these places that has
  // ceiling, it comes into the open just once.
  course = stair.course
  tops = course.turns.map(turn => (turn.station + course.arc() - step.station) / stair.going())
  places = [0.0, 1.0] + tops.filter(fraction => 0.0 <= fraction <= 1.0)
  var covered = try places.filter(fraction => has_ceiling(stair, step, fraction)).max()
  var open = 1.0
  for _ in 0..24 {
    invariant 0.0 <= covered <= 1.0 and 0.0 <= open <= 1.0

    middle = (covered + open) / 2.0
    if has_ceiling(stair, step, middle) { covered = middle } else { open = middle }
  }

  covered
}

fn has_ceiling(stair: Stair, step: Step, fraction: F64) -> Bool {
  place = stair.course.walking_point(step.station_at(fraction))
  stair.design.house.opening().overshoot(place) >= graze
}

// The corners of those parts of an outline that are outside a rectangle, and don't just graze it.
pub fn corners_outside(box: Bounds, outline: [Vector]) -> List<Vector> {
  claim result.is_empty() == not any corner in outline {
    box.low.x - corner.x >= 0.001
      or corner.x - box.high.x >= 0.001
      or box.low.y - corner.y >= 0.001
      or corner.y - box.high.y >= 0.001
  }

  prove every length: F64 { (length - graze >= 0.0) == (length >= 0.001) }
  var corners = List<Vector>()
  for edge in Edge.all {
    corners.extend(polygon.clip(outline, point => past(box, edge, point) - graze))
  }

  corners
}

fn past(opening: Bounds, edge: Edge, point: Vector) -> F64 {
  match edge {
    :top => opening.low.y - point.y
    :right => point.x - opening.high.x
    :bottom => point.y - opening.high.y
    :left => opening.low.x - point.x
  }
}

// A tapered step that's long enough to take in a whole turn has no even slope between its edges,
// so any ceiling over it counts as reaching its back.
fn is_sprawling(stair: Stair, step: Step) -> Bool { stair.has_long_steps() and step.is_tapered() }

// How far a point is from a step's front to its back. Where the two meet, it's the back.
fn progress(step: Step, point: Vector) -> F64 {
  claim 0.0 <= result <= 1.0

  (behind, before) = (step.front.offset_of(point).abs(), step.back.offset_of(point).abs())
  depth = behind + before
  if depth.is_finite() and depth >= polygon.hair { behind / depth } else { 1.0 }
}

// The floor in front of the stair, as if it were step 0. The pitch line begins there.
pub fn approach(stair: Stair) -> Step {
  (first, back) = (stair.steps[0], stair.steps[0].front)
  pace = stair.course.flights[0].ahead * stair.going()
  front = Segment(back.from - pace, back.to - pace)
  outline: List<Vector> = [front.from, front.to, back.to, back.from]
  station = first.station - stair.going()
  Step { number: 0, rise: 0, level: 0, station, going: first.going, front, back, outline }
}

// It's none if there's no ceiling to meet. The first step also answers for the stride up to it.
pub fn pinch(stair: Stair, step: Step) -> Pinch? {
  spec house = stair.design.house
  claim (result is none)
    == (is_open(house, step) and (step.number != 1 or is_open(house, approach(stair))))

  // It's from the pitch line at the far end of the cover, up to the underside of the upper floor.
  claim if result is some(place)
      and cover(stair, step) is some(covered)
      and 0 <= step.number < stair.rises.size {
    place.headroom
      == house.floor_height
        - house.floor_thickness
        - step.level
        - climb(stair.rises[step.number], covered.to)
  }

  own = pinch_over(stair, step)
  if own is none and step.number == 1 { pinch_over(stair, approach(stair)) } else { own }
}

fn pinch_over(stair: Stair, step: Step) -> Pinch? {
  house = stair.design.house
  covered = try cover(stair, step)
  pitch_height = step.level + climb(stair.rises[step.number], covered.to)
  Pinch {
    station: step.station_at(covered.to),
    pitch_height,
    headroom: house.ceiling() - pitch_height,
  }
}

// How far the pitch line has climbed, this fraction of the way over a step.
fn climb(rise: Int, fraction: F64) -> Int {
  claim if 0 <= rise <= 5000 and 0.0 <= fraction <= 1.0 {
    0 <= result <= rise and -0.011 <= F64(result) - F64(rise) * fraction <= 1.0
  }

  polygon.round_up(F64(rise) * fraction)
}
