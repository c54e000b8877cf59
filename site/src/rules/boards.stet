// The shape that each tread is cut to, and the smallest board that it can be cut from.
import fields
import ../geometry/polygon { Bounds }
import ../geometry/vector { Segment, Vector }
import ./housings
import ./stair { Stair, Step }

// Beyond this, a step in a tight half turn can curl back to its own front edge's line.
const longest_usual_going = 400.0

// A rectangle on the plan, in whole millimeters, whose length runs along `grain`.
pub data Board { length: Int, width: Int, grain: Vector, origin: Vector }

// A tread, top side up on its board. Its corners are measured from the board's top left corner.
pub data Tread { key number: Int, board: Board, corners: List<Vector> }

pub fn treads(stair: Stair) -> List<Tread> { stair.steps.map(step => tread(stair, step)) }

fn tread(stair: Stair, step: Step) -> Tread {
  corners = polygon.tidy(housings.with_tongues(stair, step, cut_outline(stair, step)))
  front = step.front.direction()
  board = if stair.design.timber.is_grain_along_front {
    board_along(corners, front)
  } else {
    smallest_board(corners, front)
  }

  Tread { number: step.number, board, corners: corners.map(corner => board.place(corner)) }
}

// What's seen of the step, and the strip of it that lies under the next one's nosing. The top step
// has no such strip, since it stops against the opening's edge.
pub fn cut_outline(stair: Stair, step: Step) -> List<Vector> {
  if stair.design.timber.nosing == 0 { return step.outline }
  above = stair.steps.get(step.number) else return step.outline
  strip = nosing_of(stair, above)

  // The strip begins with the edge that the two share, and the rest of it takes that edge's place.
  shared = polygon.sides(step.outline).find(Segment(step.back.to, step.back.from))
    else panic("an outline has its step's back edge")
  step.outline[..=shared] + strip[2..] + step.outline[shared + 1..]
}

// The strip along a step's front edge, from string to string.
fn nosing_of(stair: Stair, step: Step) -> List<Vector> {
  (nosing, front) = (F64(stair.design.timber.nosing), step.front)
  var strip = polygon.clip_first_piece(step.outline, point => nosing - front.offset_of(point))

  // A very long step may go round a turn and run on beside its front edge's line, or come back
  // across it. Those parts of it aren't its nosing.
  if stair.has_long_steps() or stair.going() > longest_usual_going {
    strip = polygon.clip(strip, point => nosing + (point - front.from).dot(front.direction()))
    strip = polygon.clip(strip, point => nosing - (point - front.to).dot(front.direction()))
  }

  strip
}

// The smallest rectangle round a polygon has a side along its convex hull, and so in line with two
// of its corners. A tread has so few that every pair can be tried. In a tie, the front edge wins.
pub fn smallest_board(corners: [Vector], front: Vector) -> Board {
  var best = board_along(corners, lengthwise(corners, front, front))
  for i, one in corners {
    for other in corners[..i] {
      if (other - one).length() < polygon.hair { continue }
      board = board_along(corners, lengthwise(corners, (other - one).unit(), front))
      if board.area() < best.area() { best = board }
    }
  }

  best
}

// Of the four directions square to `axis`, the one that lays the board flat with its front toward
// the reader.
fn lengthwise(corners: [Vector], axis: Vector, front: Vector) -> Vector {
  board = board_along(corners, axis)
  long_way = if board.length >= board.width { axis } else { axis.to_right() }
  if long_way.dot(front) < 0.0 { -long_way } else { long_way }
}

fn board_along(corners: [Vector], grain: Vector) -> Board {
  box = polygon.bounds(corners.map(corner => corner.seen_along(grain)))
  (length, width) = (polygon.round_up(box.extent().x), polygon.round_up(box.extent().y))

  // What the rounding adds is left at the right and far edges, since the others are marked from.
  Board { length, width, grain, origin: Vector(box.low.x, box.high.y - F64(width)) }
}

pub fn Board.area(self) -> Int { @length * @width }

pub fn Board.bounds(self) -> Bounds {
  Bounds { low: Vector {}, high: Vector(F64(@length), F64(@width)) }
}

// Where a point of the plan falls on the board.
pub fn Board.place(self, point: Vector) -> Vector { point.seen_along(@grain) - @origin }

// How to mark one corner on the board: along from its left end, and up from its near edge.
pub data Mark { key letter: Text, along: Int, up: Int, to_next: Int, degrees: F64 }
pub Mark is fields.Fields

// After Z come AA, AB and so on.
pub fn letter(corner: Int) -> Text {
  last = "{Char('A' + u8(corner % 26))}"
  if corner < 26 { last } else { letter(corner / 26 - 1) + last }
}

expect [0, 25, 26, 27, 52].map(letter) == ["A", "Z", "AA", "AB", "BA"]

// How far a point of the board is along from its left end, and up from its near edge.
pub fn Board.marking(self, point: Vector) -> (Int, Int) {
  (polygon.round(point.x), polygon.round(F64(@width) - point.y))
}

pub fn Tread.marks(self) -> List<Mark> { marks_on(@board, @corners) }

pub fn marks_on(board: Board, corners: [Vector]) -> List<Mark> {
  sides = polygon.sides(corners)
  List.filled_by(sides.size, i => {
    (along, up) = board.marking(sides[i].from)
    Mark {
      letter: letter(i),
      along,
      up,
      to_next: polygon.round(sides[i].length()),
      degrees: inside_angle(sides[(i + sides.size - 1) % sides.size], sides[i]),
    }
  })
}

fn inside_angle(arriving: Segment, leaving: Segment) -> F64 {
  bend = leaving.direction().seen_along(arriving.direction())
  (180.0 + bend.y.atan2(bend.x).to_degrees()).round_to(1)
}
