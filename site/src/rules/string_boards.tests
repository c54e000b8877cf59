import ../geometry/vector { Segment }
import ./design { Design }
import ./marks { marks_of }
import ./route { Route }
import ./samples { Choices, cut_below }
import ./stair { set_out }
import ./survey

test "a straight stair's strings are mirror images, on boards of 4319 × 287" {
  [left, right] = blanks(set_out(samples.straight_with_strings())) else panic("there are two")
  expect [left, right].all(it => (it.shape.board.length, it.shape.board.width) == (4319, 287))
  for corner in left.shape.corners + left.housing_outlines().flat_map(outline => outline) {
    mirrored = Vector(4319.0 - corner.x, corner.y)
    expect (right.shape.corners + right.housing_outlines().flat_map(outline => outline)).has(
      mirrored
    )
  }

  // The board lies along the pitch of 4 in 5, and step 1's top front corner is 40 from its far
  // edge.
  expect left.housing_marks()[0] == HousingMark {
    step: 1,
    height: 200,
    start: 0,
    end: 280,
    start_along: 125,
    start_up: 246,
    end_along: 344,
    end_up: 71,
  }

  expect right.housing_marks()[0].start_along == 4319 - 125
}

fn sizes(design: Design) -> List<(Int, Int)> {
  blanks(set_out(design)).map(it => (it.shape.board.length, it.shape.board.width))
}

test "a string that's cut has the smallest board round what's left" {
  expect sizes(cut_below(samples.straight_with_strings(), 0)) == [(4287, 287), (4287, 287)]
  expect sizes(cut_below(samples.straight_with_strings(), 100)) == [(4225, 287), (4225, 287)]

  var design = cut_below(samples.quarter_turn_with_strings(), 30)
  expect sizes(design) == [(2357, 401), (1700, 347), (3243, 446), (2578, 399)]
  (design.route, design.strings.below_floor) = (Route(:right, 50, [2800, 100], [:right]), 100)
  expect sizes(design) == [(4430, 447), (3875, 434), (1132, 323), (388, 100)]
}

test "a mitre's line stops at the cut" {
  it = blanks(set_out(cut_below(samples.with_flights([2800, 100]), 100)))[3]
  expect it.mitre_lines(50).map(line => line[1]) == [it.place(Vector(50.0, 2683.0))]
}

test "each string fits its board, and no board at another angle is smaller" (choices: Choices) {
  for it in blanks(set_out(choices.with_strings())) {
    expect it.shape.corners.all(corner => it.shape.board.bounds().overshoot(corner) < 0.1)
    for degrees in 0..90 {
      axis = Vector(F64(degrees).to_radians().cos(), F64(degrees).to_radians().sin())
      other = polygon.bounds(it.shape.corners.map(corner => corner.seen_along(axis))).extent()

      // Rounding up may have added a millimeter each way.
      expect (other.x + 1.0) * (other.y + 1.0)
        > F64((it.shape.board.length - 1) * (it.shape.board.width - 1))
    }
  }
}

test "a string lies housed face up, and its marks put each housing in its place" (seed: Int) {
  var design = samples.lifelike(seed)
  design.strings.is_on = true
  for it in blanks(set_out(design)) {
    origin = it.place(Vector {})
    (ahead, up) = (it.place(Vector(1.0, 0.0)) - origin, it.place(Vector(0.0, 1.0)) - origin)

    // Someone on the stair who turns to face the left string has the way ahead on their right.
    expect (ahead - up.to_right() * if it.name.side == :left { 1.0 } else { -1.0 }).length() < 1e-6

    for mark in it.housing_marks() {
      for (along, height, level) in [
        (mark.start_along, mark.start_up, mark.start),
        (mark.end_along, mark.end_up, mark.end),
      ] {
        marked = Vector(F64(along), F64(it.shape.board.width - height)) - origin
        expect marked.dot(up).is_near(F64(mark.height), 0.71)
        expect marked.dot(ahead).is_near(F64(level), 1.21)
      }
    }

    marks = marks_of(it.shape)
    expect marks
      .sum(mark => mark.degrees)
      .is_near(180.0 * F64(marks.size - 2), 0.051 * F64(marks.size))
  }
}

test "a mitre's line is at the end of an outer face, and a thickness inside an inner one" {
  laid = blanks(set_out(samples.quarter_turn_with_strings()))
  for i, x in [1950.0, 1050.0, 0.0, 50.0] {
    [line] = laid[i].mitre_lines(50) else panic("each has one mitre")
    plumb = Segment(laid[i].place(Vector(x, 0.0)), laid[i].place(Vector(x, 5000.0)))
    expect line.all(
      end => survey.distance(plumb, end) < 0.01 and survey.is_on(laid[i].shape.corners, end)
    )
  }
}
