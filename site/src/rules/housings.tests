import ./design { Design, Strings, Timber }
import ./marks { marks_of }
import ./route { Hand, Route }
import ./samples { Choices }
import ./stair { set_out }
import ./survey
import ./treads { Tread, nosed_outline, treads_of }

fn housings_of(stair: Stair, step: Step) -> List<Housing> {
  outline = nosed_outline(stair, step)
  faces_of(stair.design, stair.course).filter_map(face => housing(stair, step, outline, face))
}

fn listed(design: Design, number: Int) -> List<Text> {
  stair = set_out(design)
  housings_of(stair, stair.steps[number - 1]).map(
    it => "{it.string.text()}: {polygon.round(it.from())}-{polygon.round(it.to())} at {it.top}"
  )
}

fn sizes(design: Design) -> List<(Int, Int)> {
  treads_of(set_out(design)).map(it => (it.shape.board.length, it.shape.board.width))
}

test "a straight stair's treads are housed with their nosings, and are two tongues longer" {
  design = samples.straight_with_strings()
  expect listed(design, 1) == ["Left 1: 0-280 at 200", "Right 1: 0-280 at 200"]
  expect listed(design, 2) == ["Left 1: 250-530 at 400", "Right 1: 250-530 at 400"]
  expect listed(design, 13) == ["Left 1: 3000-3250 at 2600", "Right 1: 3000-3250 at 2600"]
  expect sizes(design) == List.filled(12, (940, 280)) + [(940, 250)]
  expect sizes(Design { ..design, strings: Strings {} })[0] == (900, 280)
}

test "a tread that goes round a corner is housed in both strings" {
  design = samples.quarter_turn_with_strings()
  expect listed(design, 6) == [
    "Left 1: 1581-1950 at 1113",
    "Right 1: 1005-1100 at 1113",
    "Left 2: 0-292 at 1113",
    "Right 2: 0-83 at 1113",
  ]
  expect listed(design, 7)[0] == "Left 2: 254-730 at 1298"
  expect sizes(design)[0] == (890, 285)
}

test "tongues join on an inner mitre, and leave a notch at an outer one" {
  stair = set_out(samples.quarter_turn_with_strings())
  tread = treads_of(stair)[5]
  has_corner = [(920, 920), (900, 900), (30, 50), (50, 50), (50, 30), (30, 30)].map(((x, y)) => {
    place = tread.shape.board.place(Vector(F64(x), F64(y)))
    tread.shape.corners.any(corner => (corner - place).length() < 0.01)
  })

  expect has_corner == [true, false, true, true, true, false]
}

test "a front edge that's in line with a face isn't housed" {
  // With no lower flight, step 1's front edge leads straight on into Right 2's face.
  design = samples.with_flights([0, 1800])
  expect listed(design, 1)[1].starts_with("Right 2: 0-")
  expect_tongues(design)
}

test "a tread whose end only just begins before an inner corner keeps its shape" {
  // Step 4 meets Right 1 for a fiftieth of a millimeter.
  design = Design {
    route: Route(:left, 0, [2, 100, 0], [:right, :left]),
    width: 1482,
    rise_count: 30,
    spread: 0,
    timber: Timber { nosing: 1 },
    strings: Strings { is_on: true },
  }

  expect_tongues(design)
}

test "every tread's end has its housing and a tongue that fills it, and no more" (
  choices: Choices,
) {
  expect_tongues(choices.with_strings())
}

test "tongues fill their housings round a tight well" (
  seed: Int,
  strings: Strings,
  timber: Timber,
) {
  expect_tongues(Design {
    ..samples.tight_half_turn(seed),
    timber,
    strings: Strings { ..strings, is_on: true },
  })
}

fn expect_tongues(design: Design) {
  stair = set_out(design)
  (depth, faces) = (F64(design.strings.housing_depth), faces_of(design, stair.course))
  bare_treads = treads_of(set_out(Design { ..design, strings: Strings {} }))
  for i, tread in treads_of(stair) {
    (bare, slots) = (bare_treads[i], housings_of(stair, stair.steps[i]))
    outline = nosed_outline(stair, stair.steps[i])
    var tongue_area = 0.0
    for face in faces {
      slot = slots.first_where(it => it.string == face.name)
      (from, to) = (slot?.from() else 0.0, slot?.to() else 0.0)
      for along in places_along(face, from, to) {
        // An end that's under a twentieth of a millimeter long is a tip, and has no housing.
        is_housed = from < along < to
        meets =
          [-0.03, 0.03].all(off => survey.is_inside(outline, face.at(along + off, depth: -1e-6)))
        expect meets == is_housed
        for deep in [0.3, depth / 2.0, depth - 0.3, depth + 0.3] {
          room = room_to_mitres(face, along)
          if deep > room - 0.1 { continue }
          expect is_timber(tread, face.at(along, depth: deep)) == (is_housed and deep < depth)
        }
      }

      for part in 0..400 {
        along = from + (to - from) * (F64(part) + 0.5) / 400.0
        tongue_area += min(depth, room_to_mitres(face, along)) * (to - from) / 400.0
      }
    }

    // A corner that's within touch of a face's end is moved onto it.
    gain = polygon.area(tread.shape.corners) - polygon.area(bare.shape.corners)
    expect gain.is_near(tongue_area, touch * survey.sides(outline).sum(side => side.length()))
    expect tread.shape.corners.all(corner => tread.shape.board.bounds().overshoot(corner) < 0.1)

    // No cut doubles back on itself.
    expect marks_of(tread.shape).all(mark => mark.degrees < 359.0)
  }
}

fn is_timber(tread: Tread, point: Vector) -> Bool {
  survey.is_inside(tread.shape.corners, tread.shape.board.place(point))
}

// Places just inside and outside a housing's ends, and others all along the face.
fn places_along(face: Face, from: F64, to: F64) -> List<F64> {
  spread = List.filled_by(12, i => face.length * (F64(i) + 0.5) / 12.0)
  places = spread + [from - 0.3, from + 0.3, (from + to) / 2.0, to - 0.3, to + 0.3]
  places.filter(
    at => 0.2 < at < face.length - 0.2 and min((at - from).abs(), (at - to).abs()) > 0.2
  )
}

// An inner mitre is as deep in the string as it's far from the corner.
fn room_to_mitres(face: Face, along: F64) -> F64 {
  min(
    if face.lower == :inner_mitre { along } else { F64.infinity() },
    if face.upper == :inner_mitre { face.length - along } else { F64.infinity() },
  )
}
