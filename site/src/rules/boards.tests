import ./design { Design }
import ./route { Route }
import ./samples { Choices }
import ./stair { set_out }

fn sizes(design: Design) -> List<(Int, Int)> {
  treads(set_out(design)).map(it => (it.board.length, it.board.width))
}

test "a square tread needs its going and the nosing, but the top one stops at the floor" {
  expect sizes(samples.straight()) == List.filled(11, (800, 280)) + [(800, 250)]
}

test "a kite is marked out along its longest side" {
  var design = samples.three_winders()
  design.timber.nosing = 0

  // Its long sides are 900 / cos 30°, and its short ones are 900 × (1 - tan 30°).
  kite = treads(set_out(design))[1]
  expect (kite.board.length, kite.board.width) == (1230, 520)
  expect kite.marks().map(mark => (mark.along, mark.up, mark.to_next, mark.degrees)) == [
    (190, 0, 1039, 120.0),
    (1229, 0, 1039, 30.0),
    (329, 520, 380, 120.0),
    (0, 329, 380, 90.0),
  ]
}

test "the grain can be kept along the front edge, at some cost in timber" {
  var design = Design {}
  least = sizes(design).sum(((length, width)) => length * width)
  design.timber.is_grain_along_front = true
  expect sizes(design).sum(((length, width)) => length * width) > least

  stair = set_out(design)
  for i, it in treads(stair) { expect it.board.grain == stair.steps[i].front.direction() }
}

test "each tread fits its board, and no board at another angle is smaller" (choices: Choices) {
  stair = set_out(choices.design())
  for step in stair.steps {
    if not step.is_tapered() and step.number > 1 { continue }
    (board, corners) = (tread(stair, step).board, cut_outline(stair, step))
    edges = board.bounds()
    expect (corners + step.outline).all(corner => edges.overshoot(board.place(corner)) < 0.1)

    if stair.design.timber.is_grain_along_front {
      expect board.grain == step.front.direction()
      continue
    }

    for degrees in 0..90 {
      angle = F64(degrees).to_radians()
      other = board_along(corners, Vector(angle.cos(), angle.sin()))

      // Rounding up may have added a millimeter each way.
      expect other.area() > (board.length - 1) * (board.width - 1)
    }
  }
}

test "a tapered tread reaches under the next by the nosing, all the way across" {
  stair = set_out(Design {})
  for step in stair.steps[..13] {
    under = cut_outline(stair, step).map(corner => step.back.offset_of(corner).round_to(2))
    expect under.max() == 30.0 and under.count(depth => depth == 30.0) == 2
  }
}

test "a tread that's as sharp as a needle keeps its tip" {
  route = Route(:left, 0, [29, 17], [:right])
  var design = Design { route, width: 550, rise_count: 30, inset: 498 }
  design.timber.nosing = 0
  stair = set_out(design)
  for step in stair.steps {
    board = tread(stair, step).board
    expect step.outline.all(corner => board.bounds().overshoot(board.place(corner)) < 0.1)
  }
}
