// Develops each string: its housings, and the top and bottom edges that follow them.
//
// A point on a string has x along its face, from the lower end, and y above the lower floor.
import ../geometry/incline
import ../geometry/polygon
import ../geometry/vector { Vector }
import ./faces { Face, faces_of }
import ./housings { Housing }
import ./route { Hand }
import ./stair { Stair, Step }
import ./treads { nosed_outline }

// How far a top edge is worked out past the head. It's more than any margin can bring it back.
const run_on = 300.0

// Its edges run the length of its face. The bottom one may begin below the floor.
pub data String {
  face: Face,
  housings: List<Housing>,
  top: List<Vector>,
  bottom: List<Vector>,

  // The height at which it's cut off level, if it is. That cut is then part of its top edge.
  cut: Int? = none,
}

// One side of the stair, unrolled as if its faces were in one plane, so that its strings' edges
// meet.
data Side { top: List<Vector>, bottom: List<Vector> }

pub fn develop(stair: Stair) -> List<String> {
  // Every face has its string.
  claim result.size == faces_of(stair.design, stair.course).size
  claim every i, string in result {
    identical(string.face, faces_of(stair.design, stair.course)[i])
  }

  // A string has the housing that each tread's tongue is made from, and no other.
  claim every string in result {
    every step in stair.steps {
      if tongue(stair, step, string.face) is some(slot) { string.housings.has(slot) }
    }
  }

  claim every string in result {
    every slot in string.housings {
      any step in stair.steps { tongue(stair, step, string.face) == slot }
    }
  }

  // Each is at its own step's height, and as high as a tread is thick.
  claim every string in result {
    every slot in string.housings {
      1 <= slot.step <= stair.steps.size
        and slot.top == stair.rises[..slot.step].sum()
        and slot.top - slot.bottom == stair.design.timber.thickness
    }
  }

  // A string is only cut at the stair's one level, which leaves each of its housings the margin.
  claim every string in result {
    if string.cut is some(height) {
      cut_level(stair) == height
        and every slot in string.housings { slot.top + stair.design.strings.margin <= height }
    }
  }

  // No top edge is left standing above that level.
  claim if cut_level(stair) is some(height) {
    every string in result { not reaches_above(string, height) }
  }

  faces = faces_of(stair.design, stair.course)
  if faces.is_empty() { return [] }

  outlines = stair.steps.map(step => nosed_outline(stair, step))
  housed = faces.map(face => String {
    face,
    housings: stair.steps.filter_map(
      step => housings.housing(stair, step, outlines[step.number - 1], face)
    ),
    top: [],
    bottom: [],
  })

  (left, right) = (unroll(stair, housed, :left), unroll(stair, housed, :right))
  level = cut_level(stair)
  housed.map(string => {
    side = if string.face.name.side == :left { left } else { right }
    (top, bottom) = edges_on(string.face, side)
    whole = String { ..string, top, bottom }
    if level is some(height) { cut_off(whole, height) } else { whole }
  })
}

// The height at which the strings are cut off. It's no lower than the margin above the top tread,
// whatever is wanted, and is the same for all of them, so that their edges still meet.
pub fn cut_level(stair: Stair) -> Int? {
  spec sizes = stair.design.strings
  spec asked = stair.design.house.floor_height - sizes.below_floor
  claim (result is not none) == (sizes.is_on and sizes.is_head_cut)

  // No tread comes within the margin of it.
  claim if result is some(height) {
    every step in stair.steps { step.level + sizes.margin <= height }
  }

  // It's where the builder asked, or else just high enough for some tread's margin.
  claim if result is some(height) {
    height == asked
      or (height > asked and any step in stair.steps { step.level + sizes.margin == height })
  }

  wanted = try stair.design.wanted_cut()
  top_tread = stair.steps[stair.steps.size - 1].level
  max(wanted, top_tread + stair.design.strings.margin)
}

spec fn reaches_above(string: String, height: Int) -> Bool {
  any point in string.top { point.y > F64(height) + 0.01 }
}

fn cut_off(take string: String, height: Int) -> String {
  if not string.top.any(point => point.y > F64(height) + polygon.hair) { return string }
  String { ..string, top: incline.capped(string.top, F64(height)), cut: height }
}

spec fn tongue(stair: Stair, step: Step, face: Face) -> Housing? {
  housings.housing(stair, step, nosed_outline(stair, step), face)
}

fn edges_on(face: Face, side: Side) -> (List<Vector>, List<Vector>) {
  (top, bottom) =
    incline.edges_between(side.top, side.bottom, face.from_foot, face.from_foot + face.length)
  lower_end = Vector(face.from_foot, 0.0)
  (top.map(point => point - lower_end), bottom.map(point => point - lower_end))
}

fn unroll(stair: Stair, strings: [String], hand: Hand) -> Side {
  own = strings.filter(string => string.face.name.side == hand)
  if own.is_empty() { return Side { top: [], bottom: [] } }

  // A tread's top front corner is the nearest to the top edge, and its bottom back corner to the
  // bottom one. If it goes round a turn, they're in different strings. A side that only the
  // treads' tips meet has none of either.
  var fronts = List<Vector>(), backs = List<Vector>()
  for step in stair.steps {
    corners = own.flat_map(string => unrolled_corners(string, step.number))
    if corners.is_empty() { continue }
    fronts.push(corners[0])
    backs.push(corners[corners.size - 1])
  }

  length = own.sum(string => string.face.length)
  if stair.course.turns.is_empty() {
    (top, bottom) = incline.parallels(fronts, backs, F64(stair.design.strings.margin), length)
    return Side { top, bottom }
  }

  Side { top: top_edge(stair, fronts, length), bottom: bottom_edge(stair, backs, length) }
}

// The top front and bottom back corners of a step's housing, if it has one in this string.
fn unrolled_corners(string: String, step: Int) -> List<Vector> {
  housing = string.housings.first_where(it => it.step == step) else return []
  [
    Vector(string.face.from_foot + housing.from(), F64(housing.top)),
    Vector(string.face.from_foot + housing.to(), F64(housing.bottom)),
  ]
}

// It follows the upper floor's edge as it would another step's, and runs on past it, so that the
// string ends without a kink. After a very narrow step it eases off, or it would shoot up.
fn top_edge(stair: Stair, take fronts: List<Vector>, length: F64) -> List<Vector> {
  if fronts.is_empty() { fronts.push(Vector {}) }
  head = Vector(length, F64(stair.design.house.floor_height))
  run = max(length - fronts[fronts.size - 1].x, stair.going() / 2.0)
  beyond = head + Vector(run, F64(stair.rises[stair.steps.size])) * (run_on / run)
  fronts[0].x = 0.0
  incline.over(fronts + [head, beyond], F64(stair.design.strings.margin))
}

// It begins under the floor, as if that were a tread, so that the string stands on it. The top
// tread is taken to have a nosing's strip like the rest, or the edge would turn up at the very end.
fn bottom_edge(stair: Stair, take backs: List<Vector>, length: F64) -> List<Vector> {
  timber = stair.design.timber
  if backs.is_empty() { backs.push(Vector {}) }
  floor = Vector(min(F64(timber.nosing), backs[0].x), -F64(timber.thickness))
  backs[backs.size - 1].x = length + F64(timber.nosing)
  incline.under([floor] + backs, F64(stair.design.strings.margin))
}

// The string as it's sawn out, anticlockwise from the bottom of its lower end. Through an outer
// mitre its edges run level, and so meet the next string's all the way to the back.
pub fn String.outline(self, thickness: Int) -> List<Vector> {
  from = -max(0.0, @face.lower.overrun) * F64(thickness)
  to = @face.length + max(0.0, @face.upper.overrun) * F64(thickness)
  (top, bottom) = incline.edges_between(@top, @bottom, from, to)
  corners = polygon.clip(top[..1] + bottom + top[1..].reversed(), point => point.y)
  polygon.tidy(corners[1..] + corners[..1])
}
