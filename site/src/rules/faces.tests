import ./design { Strings }
import ./samples { Choices, with_flights }
import ./stair { set_out }
import ./survey

fn faces(design: Design) -> List<Face> { faces_of(design, Course(design)) }

fn lengths(design: Design) -> List<Text> {
  faces(design).map(face => "{face.name.text()} {polygon.round(face.length)}")
}

expect lengths(Design {}).is_empty()
expect lengths(samples.straight_with_strings()) == ["Left 1 3250", "Right 1 3250"]

expect lengths(samples.quarter_turn_with_strings())
  == ["Left 1 1950", "Right 1 1100", "Left 2 2650", "Right 2 1800"]

test "a side with no length has no string, and the one beside it is cut square" {
  design = with_flights([0, 1800])
  expect lengths(design) == ["Left 1 850", "Left 2 2650", "Right 2 1800"]
  expect faces(design).map(face => face.lower) == [:square, :outer_mitre, :square]
  expect lengths(with_flights([0, 0], turns: [:left])) == ["Right 1 850", "Right 2 850"]
}

test "between two turns, a face is on the outside of both, of one, or of neither" {
  expect lengths(with_flights([500, 100, 700], turns: [:right, :right]))[2..4]
    == ["Left 2 1800", "Right 2 100"]
  expect lengths(with_flights([500, 100, 700], turns: [:right, :left]))[2..4]
    == ["Left 2 950", "Right 2 950"]
}

test "strings stand outside the width, and are mitred to each other" {
  design = samples.quarter_turn_with_strings()
  corners = faces(design).map(
    face => Set.of(
      face.footprint(50).map(corner => (polygon.round(corner.x), polygon.round(corner.y)))
    )
      .keys()
      .sorted()
  )
  expect corners == [
    [(0, 0), (0, 2000), (50, 50), (50, 2000)],
    [(900, 900), (900, 2000), (950, 950), (950, 2000)],
    [(0, 0), (50, 50), (2700, 0), (2700, 50)],
    [(900, 900), (950, 950), (2700, 900), (2700, 950)],
  ]
}

test "strings move no step, and each step's edges end on their faces" (choices: Choices) {
  design = choices.with_strings()
  (stair, bare) = (set_out(design), set_out(Design { ..design, strings: Strings {} }))
  expect stair.steps == bare.steps and stair.rises == bare.rises

  for step in stair.steps {
    for (side, end) in [(Hand.left, step.front.from), (Hand.right, step.front.to)] {
      lines = faces(design)
        .filter(face => face.name.side == side)
        .map(face => Segment(face.at(0.0), face.at(face.length)))
      expect lines.is_empty() or lines.any(line => survey.distance(line, end) < 0.02)
    }
  }
}
