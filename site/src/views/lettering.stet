// Finds clear places on a sheet for the letters of an outline's corners, and its sides' lengths.
import ../geometry/polygon { Bounds }
import ../geometry/vector { Segment, Vector }
import ../rules/boards { Board }
import ./drafting { Caption, Dimension, Frame }

// Half the height of a figure, with some air, and the width of one digit.
const clearance = 7.0
const digit_width = 7.3

// A letter that's further than this from its corner has a line to it.
const arms_length = 15.0

// The directions to try for a letter, in degrees from its usual one.
const swings = [0, 20, -20, 40, -40, 60, -60, 80, -80, 100, -100, 120, -120, 150, -150, 180]

const dimension_stand_off = 26.0

// The middle line of a piece of lettering, from its first character to its last.
data Label { words: Text, spine: Segment }

fn Label.new(words: Str, middle: Vector, along: Vector) -> Label {
  half = along * (F64(words.size) * digit_width / 2.0 - 3.0)
  Label { words, spine: Segment(middle - half, middle + half) }
}

// What's on the sheet so far.
data Sheet { bounds: Bounds, lines: List<Segment>, labels: List<Label> = [] }

fn Sheet.has_room(self, label: Label) -> Bool {
  [label.spine.from, label.spine.to].all(end => @bounds.overshoot(end) <= -clearance)
    and @labels.all(other => are_apart(other.spine, label.spine, 2.0 * clearance))
    and @lines.all(line => are_apart(line, label.spine, clearance))
}

fn are_apart(one: Segment, other: Segment, gap: F64) -> Bool {
  one.gap_to(other) >= gap and not one.crosses(other)
}

// A letter goes just outside its corner, or inside at a sharp notch, or else as near to that as it
// can.
fn Sheet.add_letter(edit self, words: Str, arriving: Segment, leaving: Segment) {
  is_notch = arriving.direction().cross(leaving.direction()) > 0.7
  outward = (arriving.direction() + leaving.direction()).unit().to_right()
  (corner, level) = (leaving.from, Vector(1.0, 0.0))
  usual = outward * if is_notch { -10.0 } else { 12.0 }
  for reach in [1.0, 1.2, 1.7, 2.2, 2.8, 3.4] {
    for degrees in swings {
      angle = F64(degrees).to_radians()
      label =
        Label(words, corner + usual.seen_along(Vector(angle.cos(), angle.sin())) * reach, level)
      if @has_room(label) { return @add_with_leader(label, corner) }
    }
  }

  // The table is no use without its letters, so one is never left out.
  @labels.push(Label(words, corner + usual, level))
}

fn Sheet.add_with_leader(edit self, label: Label, corner: Vector) {
  @labels.push(label)
  if leader(corner, label) is some(line) { @lines.push(line) }
}

fn leader(corner: Vector, label: Label) -> Segment? {
  line = Segment(corner, label.spine.at(0.5))
  if line.length() <= arms_length { return none }
  Segment(corner, line.to - line.direction() * clearance)
}

// A figure goes outside the middle of its side, and stands further off to clear the board's edge.
// If there's no room, it's only in the table, since a figure that's half covered could be misread.
fn Sheet.add_figure(edit self, words: Str, side: Segment) {
  if side.length() < F64(words.size) * digit_width + clearance { return }
  for stand_off in 10..=24 {
    middle = side.at(0.5) + side.direction().to_right() * F64(stand_off)
    label = Label(words, middle, side.direction())
    if @has_room(label) { return @labels.push(label) }
  }
}

// The letters and the figures of an outline, which is in millimeters and goes anticlockwise.
fn arrange(
  outline: [Vector],
  frame: Frame,
  size: Vector,
  lines: [Segment],
) -> (List<Label>, List<Label>) {
  sides = polygon.sides(outline.map(corner => frame.place(corner)))
  var sheet = Sheet { bounds: Bounds { low: Vector {}, high: size }, lines: sides + lines }
  for i, side in sides {
    sheet.add_letter(boards.letter(i), sides[(i + sides.size - 1) % sides.size], side)
  }

  for i, side in polygon.sides(outline) {
    sheet.add_figure("{polygon.round(side.length())}", sides[i])
  }

  (sheet.labels[..sides.size], sheet.labels[sides.size..])
}

// The board's edges, and the lines that dimension its length and its width.
fn board_lines(edges: [Vector]) -> List<Segment> {
  (down, right) = (Vector(0.0, dimension_stand_off), Vector(dimension_stand_off, 0.0))
  polygon.sides(edges)
    + polygon.sides([edges[3], edges[2], edges[2] + down, edges[3] + down])
    + polygon.sides([edges[1], edges[2], edges[2] + right, edges[1] + right])
}

// Dimensions a board, and the outline that's on it. `lines` are whatever else is on the sheet.
pub view BoardFigures(
  board: Board,
  outline: List<Vector>,
  frame: Frame,
  size: Vector,
  lines: List<Segment>,
) {
  live edges = board.bounds().corners().map(corner => frame.place(corner))
  live labels = arrange(outline, frame, size, board_lines(@edges) + lines)

  <Dimension
    from={@edges[2]}
    to={@edges[3]}
    words="board {board.length}"
    stand_off={dimension_stand_off}
  />
  <Dimension
    from={@edges[1]}
    to={@edges[2]}
    words="board {board.width}"
    stand_off={dimension_stand_off}
  />
  <g class="sides">
    for i, figure in @labels.1 key i {
      <Caption line={figure.spine} words={figure.words} stand_off={0.0}/>
    }
  </g>
  for i, letter in @labels.0 key i {
    at = letter.spine.at(0.5)
    if outline.get(i) is some(corner) and leader(frame.place(corner), letter) is some(line) {
      <path class="leader" d={drafting.path([line.from, line.to])}/>
    }
    <text class="letter" x={at.x} y={at.y}>{letter.words}</text>
  }
}
