import ../geometry/vector { Segment }
import ./design { Design, Strings, Timber }
import ./route { Route }
import ./samples { Choices }
import ./stair { set_out }
import ./survey

fn pieces(edge: [Vector]) -> List<Segment> { survey.sides(edge)[..edge.size - 1] }

fn gap(edge: [Vector], housing: Housing) -> F64 {
  gaps = pieces(edge)
      .flat_map(piece => housing.outline().map(corner => survey.distance(piece, corner)))
    + edge.flat_map(
      bend => survey.sides(housing.outline()).map(side => survey.distance(side, bend))
    )
  gaps.min() else panic("an edge has points")
}

test "a straight stair's string is as worked out by hand" {
  // At a pitch of 4 in 5, a margin of 40 is 51.2 plumb. The bottom edge passes that far under
  // (280, 160), and so leaves the floor at 144.
  for string in develop(set_out(samples.straight_with_strings())) {
    expect string.housings.map(housing => housing.step) == List.filled_by(13, i => i + 1)
    expect string.outline(50).map(corner => (polygon.round(corner.x), polygon.round(corner.y)))
      == [(0, 0), (144, 0), (3250, 2485), (3250, 2851), (0, 251)]
  }
}

test "a quarter turn's steps are housed in the lower strings up to 6, and the upper from 6" {
  strings = develop(set_out(samples.quarter_turn_with_strings()))
  (lower, upper) = (List.filled_by(6, i => i + 1), List.filled_by(9, i => i + 6))
  expect strings.map(string => string.housings.map(housing => housing.step))
    == [lower, lower, upper, upper]

  // An outer mitre adds a thickness to the face, and an inner one is cut out of it.
  spans = strings.map(string => polygon.bounds(string.outline(50)))
  expect spans.map(span => (span.low.x, span.high.x))
    == [(0.0, 2000.0), (0.0, 1100.0), (-50.0, 2650.0), (0.0, 1800.0)]
}

test "a string is straight along square steps, though their rises differ" {
  route = Route(:right, 50, [2500, 2500], [:right])
  design = Design { ..samples.quarter_turn_with_strings(), route, rise_count: 23, spread: 0 }
  string = develop(set_out(design))[0]
  expect (string.top + string.bottom).all(bend => not (100.0 < bend.x < 2200.0))
}

test "no housing is nearer than the margin to an edge, and the edges meet" (choices: Choices) {
  expect_sound_edges(choices.with_strings())
}

test "edges keep their margin round a tight well" (seed: Int, strings: Strings, timber: Timber) {
  expect_sound_edges(Design {
    ..samples.tight_half_turn(seed),
    timber,
    strings: Strings { ..strings, is_on: true },
  })
}

test "edges keep their margin where steps meet at the corner, or a flight is tiny" {
  (lower, upper) = (each(0, 1, 30, 1100), each(0, 1, 30, 1800))
  route = Route(:right, 50, [lower, upper], [:right])
  expect_sound_edges(Design {
    ..samples.quarter_turn_with_strings(),
    route,
    spread: 0,
    rise_count: each(4, 15),
  })
}

test "a string that's too short to house anything still has a shape" {
  design = Design {
    ..samples.quarter_turn_with_strings(),
    route: Route(:right, 0, [0, 1], [:left]),
    rise_count: 23,
    spread: 6,
    timber: Timber { nosing: 0 },
  }

  expect develop(set_out(design)).any(string => string.housings.is_empty())
  expect_sound_edges(design)
}

fn expect_sound_edges(design: Design) {
  strings = develop(set_out(design))
  margin = F64(design.strings.margin)
  for i, string in strings {
    outline = string.outline(design.strings.thickness)
    expect outline.all(corner => corner.y > -1e-9)

    // What's sawn, apart from the plumb ends and the cut at the floor, is a top or bottom edge.
    // An outline is tidied to within a hair.
    span = polygon.bounds(outline)
    edges = survey.sides(outline).filter(side => {
      middle = side.at(0.5)
      middle.y > polygon.hair and span.low.x + polygon.hair < middle.x < span.high.x - polygon.hair
    })

    for housing in string.housings {
      expect edges.all(edge => gap([edge.from, edge.to], housing) > margin - 0.02)
      expect survey.is_inside(
        outline,
        Vector((housing.from() + housing.to()) / 2.0, F64(housing.top)),
      )
    }

    next = strings[i + 1..].first_where(other => other.face.name.side == string.face.name.side)
    if next is some(above) {
      expect string.top[string.top.size - 1].y.is_near(above.top[0].y, 0.001)
      expect string.bottom[string.bottom.size - 1].y.is_near(above.bottom[0].y, 0.001)
    }

    if string.face.from_foot == 0.0 { expect outline[0].length() < 1e-6 }
  }
}

test "a lifelike stair's edges stay close to its steps" (seed: Int, sizes: Strings) {
  design = Design { ..samples.lifelike(seed), strings: Strings { ..sizes, is_on: true } }
  stair = set_out(design)
  if stair.narrowest_step().inner_end() < 50 { return }

  // Near a face's end, the nearest of the edge may be on the next string, or cut off.
  furthest = 1.1 * F64(sizes.margin) + 7.0
  for string in develop(stair) {
    for housing in string.housings {
      if housing.from() < 120.0 or housing.to() > string.face.length - 120.0 { continue }
      expect gap(string.top, housing) < furthest and gap(string.bottom, housing) < furthest
    }
  }
}

test "a straight stair's edges are parallel, and no other pitch brings them closer" (
  choices: Choices,
) {
  design = Design { ..choices.with_strings(), route: Route(:right, 0, [choices.first], []) }
  expect_sound_edges(design)
  string = develop(set_out(design))[0]
  expect string.top.size == 2 and string.bottom.size == 2
  (top, bottom) = (pieces(string.top)[0], pieces(string.bottom)[0])
  apart = survey.depth_past(top, bottom.from).abs()
  expect survey.depth_past(top, bottom.to).abs().is_near(apart, 0.001)

  // Two steps alone are narrowest across some line that doesn't follow them.
  if string.housings.size == 2 { return }
  corners = string.housings.flat_map(housing => housing.outline())
  for turned in [0.0, 0.00001, 0.0001, 0.001, 0.01, 0.1] {
    for angle in [turned, -turned] {
      along = top.direction().seen_along(Vector(angle.cos(), angle.sin()))
      needed = polygon.bounds(corners.map(corner => corner.seen_along(along))).extent().y
      expect apart < needed + 2.0 * F64(design.strings.margin) + 0.001
    }
  }
}
