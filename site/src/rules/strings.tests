import ./checks
import ./design { BelowFloor, Design, House, Strings, Timber }
import ./route { Route }
import ./samples { Choices, cut_below }
import ./stair { set_out }
import ./survey

fn gap(edge: [Vector], housing: Housing) -> F64 {
  gaps = survey.pieces(edge)
      .flat_map(piece => housing.outline().map(corner => survey.distance(piece, corner)))
    + edge.flat_map(
      bend => survey.sides(housing.outline()).map(side => survey.distance(side, bend))
    )
  gaps.min() else panic("an edge has points")
}

test "a straight stair's string is as worked out by hand" {
  // At a pitch of 4 in 5, a margin of 40 is 51.2 plumb. The bottom edge passes that far under
  // (280, 160), and so leaves the floor at 144.
  for string in develop(set_out(samples.straight_with_strings())) {
    expect string.housings.map(housing => housing.step) == List.filled_by(13, i => i + 1)
    expect string.outline(50).map(corner => (polygon.round(corner.x), polygon.round(corner.y)))
      == [(0, 0), (144, 0), (3250, 2485), (3250, 2851), (0, 251)]
  }
}

test "a quarter turn's steps are housed in the lower strings up to 6, and the upper from 6" {
  strings = develop(set_out(samples.quarter_turn_with_strings()))
  (lower, upper) = (List.filled_by(6, i => i + 1), List.filled_by(9, i => i + 6))
  expect strings.map(string => string.housings.map(housing => housing.step))
    == [lower, lower, upper, upper]

  // An outer mitre adds a thickness to the face, and an inner one is cut out of it.
  spans = strings.map(string => polygon.bounds(string.outline(50)))
  expect spans.map(span => (span.low.x, span.high.x))
    == [(0.0, 2000.0), (0.0, 1100.0), (-50.0, 2650.0), (0.0, 1800.0)]
}

test "a string is straight along square steps, though their rises differ" {
  design = Design { ..samples.with_flights([2500, 2500]), rise_count: 23, spread: 0 }
  string = develop(set_out(design))[0]
  expect (string.top + string.bottom).all(bend => not (100.0 < bend.x < 2200.0))
}

test "no housing is nearer than the margin to an edge, and the edges meet" (choices: Choices) {
  expect_sound_edges(choices.with_strings())
}

test "edges keep their margin round a tight well" (seed: Int, strings: Strings, timber: Timber) {
  expect_sound_edges(Design {
    ..samples.tight_half_turn(seed),
    timber,
    strings: Strings { ..strings, is_on: true },
  })
}

test "edges keep their margin where steps meet at the corner, or a flight is tiny" {
  (lower, upper) = (each(0, 1, 30, 1100), each(0, 1, 30, 1800))
  design = samples.with_flights([lower, upper])
  expect_sound_edges(Design { ..design, spread: 0, rise_count: each(4, 15) })
}

test "a string that's too short to house anything still has a shape" {
  design = Design {
    ..samples.quarter_turn_with_strings(),
    route: Route(:right, 0, [0, 1], [:left]),
    rise_count: 23,
    spread: 6,
    timber: Timber { nosing: 0 },
  }

  expect develop(set_out(design)).any(string => string.housings.is_empty())
  expect_sound_edges(design)
}

test "a bottom edge that's plumb just at a mitre leaves step 1's housing its margin" {
  design = Design {
    house: House { floor_height: 1110 },
    route: Route(:right, 50, [0, 120, 100], [:right, :right]),
    width: 900,
    rise_count: 6,
    spread: 3,
    timber: Timber { nosing: 50 },
    strings: Strings { is_on: true, margin: 70 },
  }

  expect_sound_edges(design)
  string = develop(set_out(design)).first_where(it => it.face.name.text() == "Right 2")
    else panic("the well has a string")
  lowest = string.housings[0]
  expect (lowest.step, lowest.from(), lowest.to(), lowest.top) == (1, 0.0, 50.0, 185)
}

test "a bottom edge that's plumb just at its square end leaves step 1's housing its margin" {
  expect_sound_edges(Design {
    house: House { floor_height: 1000 },
    route: Route(:right, 0, [0, 100, 0], [:right, :right]),
    width: 800,
    rise_count: 5,
    spread: 0,
    timber: Timber { nosing: 50 },
    strings: Strings { is_on: true, margin: 50 },
  })
}

fn expect_sound_edges(design: Design) {
  strings = develop(set_out(design))
  margin = F64(design.strings.margin)
  for i, string in strings {
    outline = string.outline(design.strings.thickness)
    expect outline.all(corner => corner.y > -1e-9)

    // What's sawn, apart from the plumb ends and the cut at the floor, is a top or bottom edge.
    // An outline is tidied to within a hair.
    span = polygon.bounds(outline)
    edges = survey.sides(outline).filter(side => {
      middle = side.at(0.5)
      middle.y > polygon.hair and span.low.x + polygon.hair < middle.x < span.high.x - polygon.hair
    })

    for housing in string.housings {
      expect edges.all(edge => gap([edge.from, edge.to], housing) > margin - 0.02)
      expect survey.is_inside(
        outline,
        Vector((housing.from() + housing.to()) / 2.0, F64(housing.top)),
      )
    }

    next = strings[i + 1..].first_where(other => other.face.name.side == string.face.name.side)
    if next is some(above) {
      expect string.top[string.top.size - 1].y.is_near(above.top[0].y, 0.001)
      expect string.bottom[string.bottom.size - 1].y.is_near(above.bottom[0].y, 0.001)

      // They meet as they're sawn too, as nearly as the tables show.
      upper = above.outline(design.strings.thickness)
      mismatch = heights_at(outline, span.high.x) - heights_at(upper, polygon.bounds(upper).low.x)
      expect mismatch.length() < 1.0
    }

    if string.face.from_foot == 0.0 { expect outline[0].length() < 1e-6 }
  }
}

// The heights of the bottom and the top of an outline's plumb end.
fn heights_at(outline: [Vector], end: F64) -> Vector {
  span = polygon.bounds(outline.filter(corner => corner.x.is_near(end, polygon.hair)))
  Vector(span.low.y, span.high.y)
}

test "a lifelike stair's edges stay close to its steps" (seed: Int, sizes: Strings) {
  design = Design { ..samples.lifelike(seed), strings: Strings { ..sizes, is_on: true } }
  stair = set_out(design)
  if stair.narrowest_step().inner_end() < 50 { return }

  // Near a face's end, the nearest of the edge may be on the next string, or cut off.
  furthest = 1.1 * F64(sizes.margin) + 7.0
  for string in develop(stair) {
    for housing in string.housings {
      if housing.from() < 120.0 or housing.to() > string.face.length - 120.0 { continue }
      expect gap(string.top, housing) < furthest and gap(string.bottom, housing) < furthest
    }
  }
}

test "a straight stair's edges are parallel, and no other pitch brings them closer" (
  choices: Choices,
) {
  var design = Design { ..choices.with_strings(), route: Route(:right, 0, [choices.first], []) }
  expect_sound_edges(design)

  // The next tests hold a string that's cut up against this whole one.
  design.strings.is_head_cut = false
  string = develop(set_out(design))[0]
  expect string.top.size == 2 and string.bottom.size == 2
  (top, bottom) = (survey.pieces(string.top)[0], survey.pieces(string.bottom)[0])
  apart = survey.depth_past(top, bottom.from).abs()
  expect survey.depth_past(top, bottom.to).abs().is_near(apart, 0.001)

  // Two steps alone are narrowest across some line that doesn't follow them.
  if string.housings.size == 2 { return }
  corners = string.housings.flat_map(housing => housing.outline())
  for turned in [0.0, 0.00001, 0.0001, 0.001, 0.01, 0.1] {
    for angle in [turned, -turned] {
      along = top.direction().seen_along(Vector(angle.cos(), angle.sin()))
      needed = polygon.bounds(corners.map(corner => corner.seen_along(along))).extent().y
      expect apart < needed + 2.0 * F64(design.strings.margin) + 0.001
    }
  }
}

fn cuts(design: Design) -> List<Int?> { develop(set_out(design)).map(string => string.cut) }

test "a straight stair's strings are cut level as worked out by hand" {
  // The top edge ends at 2851.2, and each 100 lower is 125 further back.
  (below, height, start) = each((0, 2800, 3186), (100, 2700, 3061), (160, 2640, 2986))
  for string in develop(set_out(cut_below(samples.straight_with_strings(), below))) {
    expect string.cut == height
    expect string.outline(50).map(corner => (polygon.round(corner.x), polygon.round(corner.y)))
      == [(0, 0), (144, 0), (3250, 2485), (3250, height), (start, height), (0, 251)]
  }
}

test "every string that reaches above the level is cut, in whichever flight" {
  var design = cut_below(samples.quarter_turn_with_strings(), 30)
  expect cuts(design) == [none, none, 2753, 2753]

  (design.route, design.strings.below_floor) = (Route(:right, 50, [2800, 100], [:right]), 100)
  expect cuts(design) == [none, 2683, 2683, 2683]
  expect develop(set_out(design))[3].top == [Vector(0.0, 2683.0), Vector(100.0, 2683.0)]
}

test "a cut is held the margin above the top tread, if a lower one is wanted" {
  // Step 13 is at 2600.
  (below, margin, height) =
    each((159, 40, 2641), (161, 40, 2640), (200, 20, 2620), (300, 40, 2640), (300, 100, 2700))
  var design = cut_below(samples.straight_with_strings(), below)
  design.strings.margin = margin
  expect cuts(design) == [height, height]
  expect_sound_edges(design)
}

test "with rises that are lower than the margin, the cut is held above the upper floor" {
  var design = cut_below(samples.straight_with_strings(), 0)
  (design.house.floor_height, design.rise_count, design.strings.margin) = (1000, 25, 100)
  expect cuts(design) == [1060, 1060]
  expect_sound_edges(design)
}

test "the lowest cut leaves every housing its margin where a flight is tiny" {
  (lower, upper) = (each(0, 1, 2800), each(0, 1, 30, 100))
  design = Design { ..samples.with_flights([lower, upper]), spread: each(0, 6) }
  expect_sound_edges(cut_below(design, 300))
  expect_cut_from_whole(cut_below(design, 300))
}

test "a cut takes off all that's above its level, and nothing else" (
  choices: Choices,
  below: BelowFloor,
) {
  expect_cut_from_whole(cut_below(choices.with_strings(), below))
}

// Saws through each whole string's outline, where the code levels its top edge.
fn expect_cut_from_whole(design: Design) {
  wholes =
    develop(set_out(Design { ..design, strings: Strings { ..design.strings, is_head_cut: false } }))
  var level = design.house.floor_height - design.strings.below_floor
  for housing in wholes.flat_map(string => string.housings) {
    level = max(level, housing.top + design.strings.margin)
  }

  for i, string in develop(set_out(design)) {
    whole = wholes[i].outline(design.strings.thickness)
    expect wholes[i].cut is none
    if whole.all(corner => corner.y <= F64(level) + 0.01) {
      expect string == wholes[i]
      continue
    }

    expect string == String { ..wholes[i], top: string.top, cut: level }
    sawn = polygon.clip(whole, point => F64(level) - point.y)
    outline = string.outline(design.strings.thickness)
    expect lies_on(outline, sawn) and lies_on(sawn, outline)
  }
}

// An outline is tidied to within a hair.
fn lies_on(one: [Vector], other: [Vector]) -> Bool {
  survey.sides(one)
    .flat_map(side => [side.from, side.at(0.5)])
    .all(point => survey.sides(other).any(side => survey.distance(side, point) < 0.02))
}

test "the cut changes no step or tread, and with strings off changes nothing" (
  choices: Choices,
  below: BelowFloor,
) {
  var design = choices.design()
  design.strings.is_head_cut = false
  (whole, cut) = (set_out(design), set_out(cut_below(design, below)))
  expect cut.rises == whole.rises and cut.steps == whole.steps
  expect treads.treads_of(cut) == treads.treads_of(whole)
  expect checks.inspect(cut).readings == checks.inspect(whole).readings
  if not design.strings.is_on {
    expect checks.inspect(cut) == checks.inspect(whole) and develop(cut).is_empty()
  }
}
