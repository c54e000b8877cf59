import math { pi }
import ./design { Design, Timber }
import ./marks { marks_of }
import ./route { Route }
import ./samples { Choices }
import ./stair { set_out }
import ./survey

fn sizes(design: Design) -> List<(Int, Int)> {
  treads_of(set_out(design)).map(it => (it.shape.board.length, it.shape.board.width))
}

test "a square tread needs its going and the nosing, but the top one stops at the floor" {
  expect sizes(samples.straight()) == List.filled(11, (800, 280)) + [(800, 250)]
}

test "a kite is marked out along its longest side" {
  var design = samples.three_winders()
  design.timber.nosing = 0

  // Its long sides are 900 / cos 30°, and its short ones are 900 × (1 - tan 30°).
  kite = treads_of(set_out(design))[1]
  expect (kite.shape.board.length, kite.shape.board.width) == (1230, 520)
  expect marks_of(kite.shape).map(mark => (mark.along, mark.up, mark.to_next, mark.degrees)) == [
    (190, 0, 1039, 120.0),
    (1229, 0, 1039, 30.0),
    (329, 520, 380, 120.0),
    (0, 329, 380, 90.0),
  ]
}

test "the smallest board for a zigzag tread lies along none of its sides" {
  route = Route(:left, 0, [201, 817, 1954], [:left, :right])
  tread = treads_of(set_out(Design { route, width: 762, rise_count: 3, spread: 0 }))[0]
  for side in polygon.sides(tread.shape.corners) {
    expect tread.shape.board.area()
      < boards.board_along(tread.shape.corners, side.direction()).area()
  }
}

test "the grain can be kept along the front edge, at some cost in timber" {
  var design = Design {}
  least = sizes(design).sum(((length, width)) => length * width)
  design.timber.is_grain_along_front = true
  expect sizes(design).sum(((length, width)) => length * width) > least

  stair = set_out(design)
  for i, it in treads_of(stair) {
    expect it.shape.board.grain == stair.steps[i].front.direction()
  }
}

test "each tread fits its board, and no board at another angle is smaller" (choices: Choices) {
  stair = set_out(choices.without_strings())
  for step in stair.steps {
    (board, corners) = (tread_of(stair, step).shape.board, nosed_outline(stair, step))
    edges = board.bounds()
    expect (corners + step.outline).all(corner => edges.overshoot(board.place(corner)) < 0.1)

    if stair.design.timber.is_grain_along_front {
      expect board.grain == step.front.direction()
      continue
    }

    for degrees in 0..90 {
      angle = F64(degrees).to_radians()
      other = boards.board_along(corners, Vector(angle.cos(), angle.sin()))

      // Rounding up may have added a millimeter each way.
      expect other.area() > (board.length - 1) * (board.width - 1)
    }
  }
}

test "a tapered tread reaches under the next by the nosing, all the way across" {
  stair = set_out(Design {})
  for step in stair.steps[..13] {
    under = nosed_outline(stair, step).map(corner => step.back.offset_of(corner).round_to(2))
    expect under.max() == 30.0 and under.count(depth => depth == 30.0) == 2
  }
}

test "a tread doesn't reach across the well, under a step that takes in both turns" {
  route = Route(:right, 0, [9496, 100, 6524], [:left, :left])
  stair = set_out(Design { route, width: 1268, rise_count: 17, inset: 241 })
  (step, tread) = (stair.steps[8], treads_of(stair)[8])

  // The well begins 2.6 past the back edge, so the strip goes round its corner for a nosing.
  gain = polygon.area(tread.shape.corners) - polygon.area(step.outline)
  expect gain.is_near(1268.0 * 30.0 + 30.0 * 27.4, 1.0)
  expect (tread.shape.board.length, tread.shape.board.width) == (1268 + 30, 1055 + 30)
}

test "a tread has no tongue along the next flight, under a step that takes in a turn" {
  // The goings are 2990, so step 2 begins 10 before the turn, and ends 2312 after it.
  design = Design { route: Route(:right, 0, [3000, 2312], [:right]), rise_count: 3, spread: 0 }
  expect sizes(design)[0].1 == 850 + 30
}

test "a strip ends at the string, though the next step's tip comes back within a nosing" {
  route = Route(:left, 0, [0, 100, 827], [:left, :left])
  var design = Design { route, width: 603, rise_count: 5, spread: 0 }
  design.timber.nosing = 43
  expect marks_of(treads_of(set_out(design))[0].shape).map(mark => mark.to_next)
    == [603, 594, 610, 689]
}

test "a strip that just reaches a corner of the well has no whisker beyond it" {
  // Step 7 ends in the middle of the well, which is two nosings wide.
  route = Route(:left, 0, [1100, 100, 1100], [:left, :left])
  tread = treads_of(set_out(Design { route, timber: Timber { nosing: 50 } }))[6]
  expect marks_of(tread.shape).map(mark => mark.degrees) == [23.4, 66.6, 90.0, 90.0, 270.0]
}

test "a winder's strip runs on to the string, under a front edge that meets it at a slant" {
  // The goings are 299.9 and 300.1. Step 8's front edge meets the inner string at 27°, so the strip
  // under it runs on for about two nosings.
  (lowest, board_length) = each((1064, 1191), (1066, 1190))
  route = Route(:right, 0, [lowest, 100, 1700], [:left, :left])
  tread = treads_of(set_out(Design { route }))[6]
  expect tread.shape.corners.size == 5 and tread.shape.board.length == board_length
}

test "a tread is what's seen of its step, and a nosing's depth of the next" (choices: Choices) {
  stair = set_out(choices.without_strings())
  expect_whole_strips(stair, longest_horn(stair))
}

test "no going that's walked in one stride leaves a hole under a nosing" (seed: Int) {
  // With three fewer rises, a lifelike stair's going is from 260 to 390.
  lifelike = samples.lifelike(seed)
  gentler = Design { ..lifelike, rise_count: lifelike.rise_count - 3 }
  design = each(gentler, samples.tight_half_turn(seed))
  expect_whole_strips(set_out(design), F64.infinity())
  expect_one_strip(design)
}

fn expect_whole_strips(stair: Stair, horn: F64) {
  nosing = F64(stair.design.timber.nosing)
  for i, tread in treads_of(stair) {
    (step, above) = (stair.steps[i], stair.steps.get(i + 1)?.outline else [])
    for point in points_along(step.back, nosing) {
      if survey.is_on(step.outline, point) or survey.is_on(above, point) { continue }
      is_in_strip = survey.is_inside(above, point)
        and 0.0 < survey.depth_past(step.back, point) < nosing
        and survey.beyond_ends(step.back, point) < horn
        and not is_out_of_reach(stair, step.back, point)
      is_timber = survey.is_inside(tread.shape.corners, tread.shape.board.place(point))
      expect is_timber == (survey.is_inside(step.outline, point) or is_in_strip)
    }
  }
}

// Points on each side of the strip's two long sides, and thickest at its ends.
fn points_along(edge: Segment, nosing: F64) -> List<Vector> {
  along = edge.direction()
  var feet: List<Vector> = [edge.at(0.5)]
  for past in [-70.5, -20.5, -0.5, 0.5, 10.5, 25.5, 45.5, 70.5, 150.5] {
    feet.extend([edge.from - along * past, edge.to + along * past])
  }

  depths = [-0.3, 0.3, nosing - 0.3, nosing + 0.3]
  feet.flat_map(foot => depths.map(depth => foot - along.to_right() * depth))
}

// Whether the strip would have to get round a nearby inner corner that's more than a nosing in.
fn is_out_of_reach(stair: Stair, back: Segment, point: Vector) -> Bool {
  survey.beyond_ends(back, point) > 0.0 and stair.course.turns.any(turn => {
    corner = turn.inner_corner
    outward = if turn.hand == :right { back.direction() } else { -back.direction() }
    (point - corner).length() < 300.0
      and survey.depth_past(back, corner) > F64(stair.design.timber.nosing)
      and (point - corner).dot(outward) > 0.0
  })
}

// How far a strip may follow the string past the end of its step's back edge.
fn longest_horn(stair: Stair) -> F64 {
  is_square_ended = stair.going() > min(400.0, stair.course.inset * pi / 2.0)
  if is_square_ended { F64(stair.design.timber.nosing) } else { max(300.0, stair.going()) }
}

test "all that a tread gains is one strip along its back edge" (choices: Choices) {
  expect_one_strip(choices.without_strings())
}

test "a tread gains one strip in a tight half turn, where the next step curls back" {
  (top_flight, width, rise_count, inset, spread, nosing) =
    each((2956, 950, 10, 412, 5, 60), (2246, 733, 17, 456, 4, 53))
  route = Route(:left, 0, [0, 100, top_flight], [:left, :left])
  expect_one_strip(Design { route, width, rise_count, inset, spread, timber: Timber { nosing } })
}

fn expect_one_strip(design: Design) {
  stair = set_out(design)
  nosing = F64(stair.design.timber.nosing)
  for step in stair.steps {
    for corner in nosed_outline(stair, step) {
      if step.outline.has(corner) { continue }
      expect -polygon.hair < survey.depth_past(step.back, corner) < nosing + polygon.hair
      expect survey.beyond_ends(step.back, corner) < longest_horn(stair) + polygon.hair
    }

    // A strip that came in two pieces would be joined by sides that lie on one another.
    corners = tread_of(stair, step).shape.corners
    for side in survey.sides(corners) {
      expect corners.count(corner => survey.distance(side, corner) < 1e-6) == 2
    }
  }
}

test "a tread that's as sharp as a needle keeps its tip" {
  route = Route(:left, 0, [29, 17], [:right])
  var design = Design { route, width: 550, rise_count: 30, inset: 498 }
  design.timber.nosing = 0
  stair = set_out(design)
  for step in stair.steps {
    board = tread_of(stair, step).shape.board
    expect step.outline.all(corner => board.bounds().overshoot(board.place(corner)) < 0.1)
  }
}

test "a tread's marks lead round it as it lies on the plan, and span its board" (choices: Choices) {
  stair = set_out(choices.without_strings())
  for i, tread in treads_of(stair) {
    (on_plan, marks) =
      (survey.sides(polygon.tidy(nosed_outline(stair, stair.steps[i]))), marks_of(tread.shape))
    marked = survey.sides(marks.map(mark => Vector(F64(mark.along), F64(mark.up))))
    expect tread.number == i + 1 and marks.size == on_plan.size

    // The board isn't turned so that the front edge faces away from the reader.
    expect tread.shape.board.grain.dot(stair.steps[i].front.direction()) >= 0.0

    // Someone who faces along the grain has the board's far edge on their left.
    (along, up) = (tread.shape.board.grain, -tread.shape.board.grain.to_right())
    for k, side in on_plan {
      run = marked[k].to - marked[k].from
      expect (along * run.x + up * run.y - (side.to - side.from)).length() < 1.42
      expect F64(marks[k].to_next).is_near(side.length(), 0.501)
    }

    expect marks
      .sum(mark => mark.degrees)
      .is_near(180.0 * F64(marks.size - 2), 0.051 * F64(marks.size))
    expect_span(marks.map(mark => mark.along), tread.shape.board.length)
    expect_span(marks.map(mark => mark.up), tread.shape.board.width)
  }
}

// A board is rounded up, and a mark to the nearest millimeter.
fn expect_span(marks: [Int], size: Int) {
  expect marks.min() == 0
  expect marks.max() == size or marks.max() == size - 1
}
