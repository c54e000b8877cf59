// Finds clear places on a sheet for the letters of an outline's corners, and its sides' lengths.
import ../geometry/polygon { Bounds }
import ../geometry/vector { Segment, Vector }
import ../rules/boards { Shape }
import ../rules/marks
import ./drafting { Caption, Dimension, Frame }

// Half the height of a figure, with some air, and the width of one digit.
const clearance = 7.0
const digit_width = 7.3

// A letter that's further than this from its corner has a line to it.
const arms_length = 15.0

// One that has no line is at least this much nearer to its corner than to any other.
const plainly_nearer = 1.5

// The distances to try for a letter, as multiples of its usual one, and the directions, in degrees
// from its usual one.
const reaches = [1.0, 1.2, 1.7, 2.2, 2.8, 3.4, 4.2, 5.0, 6.0, 7.0, 8.0]
const swings = [0, 20, -20, 40, -40, 60, -60, 80, -80, 100, -100, 120, -120, 150, -150, 180]

const dimension_stand_off = 26.0

// The middle line of a piece of lettering, from its first character to its last.
pub data Label { words: Text, spine: Segment }

pub fn Label.new(words: Str, middle: Vector, along: Vector) -> Label {
  half = along * (F64(words.size) * digit_width / 2.0 - 3.0)
  Label { words, spine: Segment(middle - half, middle + half) }
}

// Where a Caption with these words is drawn.
pub fn Label.beside(words: Str, line: Segment) -> Label {
  Label(words, drafting.caption_middle(line), line.direction())
}

// What's on the sheet so far. The captions were there first, and the labels are placed here.
data Sheet {
  bounds: Bounds,
  corners: List<Vector>,
  lines: List<Segment>,
  captions: List<Label>,
  labels: List<Label> = [],
}

fn Sheet.has_room(self, label: Label) -> Bool {
  [label.spine.from, label.spine.to].all(end => @bounds.overshoot(end) <= -clearance)
    and is_clear_of(@labels, label.spine, 2.0 * clearance)
    and is_clear_of(@captions, label.spine, 2.0 * clearance)
    and @lines.all(line => are_apart(line, label.spine, clearance))
}

fn is_clear_of(labels: [Label], line: Segment, gap: F64) -> Bool {
  labels.all(label => are_apart(label.spine, line, gap))
}

fn are_apart(one: Segment, other: Segment, gap: F64) -> Bool {
  one.gap_to(other) >= gap and not one.crosses(other)
}

// Whether a letter there could only be this corner's. If it has a line, that misses the other
// letters, and gives the other corners a `berth`, or half their distance from its own.
fn Sheet.points_to(self, letter: Label, corner: Vector, berth: F64) -> Bool {
  others = @corners.filter(other => other != corner)
  if leader(corner, letter) is some(line) {
    return is_clear_of(@labels, line, clearance)
      and others.all(
        other => line.distance_to(other) >= min(berth, (other - corner).length() / 2.0)
      )
  }

  middle = letter.spine.at(0.5)
  others.all(other => (other - middle).length() >= (corner - middle).length() + plainly_nearer)
}

// A letter goes just outside its corner, or inside at a sharp notch, or else as near to that as it
// can. Only in a huddle of corners does its line have to pass right by another.
fn Sheet.add_letter(edit self, words: Str, arriving: Segment, leaving: Segment) {
  is_notch = arriving.direction().cross(leaving.direction()) > 0.7
  outward = (arriving.direction() + leaving.direction()).unit().to_right()
  (corner, level) = (leaving.from, Vector(1.0, 0.0))
  usual = outward * if is_notch { -10.0 } else { 12.0 }
  for berth in [3.0, 0.0] {
    for reach in reaches {
      for degrees in swings {
        angle = F64(degrees).to_radians()
        label =
          Label(words, corner + usual.seen_along(Vector(angle.cos(), angle.sin())) * reach, level)
        if @has_room(label) and @points_to(label, corner, berth) {
          return @add_with_leader(label, corner)
        }
      }
    }
  }

  // The table is no use without its letters, so one is never left out, or left without its line.
  @add_with_leader(Label(words, corner + usual * 2.0, level), corner)
}

fn Sheet.add_with_leader(edit self, label: Label, corner: Vector) {
  @labels.push(label)
  if leader(corner, label) is some(line) { @lines.push(line) }
}

fn leader(corner: Vector, label: Label) -> Segment? {
  line = Segment(corner, label.spine.at(0.5))
  if line.length() <= arms_length { return none }
  Segment(corner, line.to - line.direction() * clearance)
}

// A figure goes outside the middle of its side, and stands further off to clear the board's edge.
// If there's no room, it's only in the table, since a figure that's half covered could be misread.
fn Sheet.add_figure(edit self, words: Str, side: Segment) {
  if side.length() < F64(words.size) * digit_width + clearance { return }
  for stand_off in 10..=24 {
    middle = side.at(0.5) + side.direction().to_right() * F64(stand_off)
    label = Label(words, middle, side.direction())
    if @has_room(label) { return @labels.push(label) }
  }
}

// The letters and the figures of an outline, which is in millimeters and goes anticlockwise.
fn arrange(
  outline: [Vector],
  frame: Frame,
  size: Vector,
  lines: [Segment],
  captions: [Label],
) -> (List<Label>, List<Label>) {
  corners = outline.map(corner => frame.place(corner))
  (sides, bounds) = (polygon.sides(corners), Bounds { low: Vector {}, high: size })
  var sheet = Sheet { bounds, corners, lines: sides + lines, captions }
  for i, side in sides {
    sheet.add_letter(marks.letter(i), sides[(i + sides.size - 1) % sides.size], side)
  }

  for i, side in polygon.sides(outline) {
    sheet.add_figure("{polygon.round(side.length())}", sides[i])
  }

  (sheet.labels[..sides.size], sheet.labels[sides.size..])
}

// The board's edges, and the lines that dimension its length and its width.
fn board_lines(edges: [Vector]) -> List<Segment> {
  (down, right) = (Vector(0.0, dimension_stand_off), Vector(dimension_stand_off, 0.0))
  polygon.sides(edges)
    + polygon.sides([edges[3], edges[2], edges[2] + down, edges[3] + down])
    + polygon.sides([edges[1], edges[2], edges[2] + right, edges[1] + right])
}

// The words of the Dimension that runs along one of the board's edges.
fn board_caption(size: Int, edge: Segment) -> Label {
  aside = edge.direction().to_right() * dimension_stand_off
  Label.beside("board {size}", Segment(edge.from - aside, edge.to - aside))
}

// Dimensions a board, and the outline that's on it. `lines` and `captions` are whatever else is on
// the sheet.
pub view BoardFigures(
  shape: Shape,
  frame: Frame,
  size: Vector,
  lines: List<Segment>,
  captions: List<Label>,
) {
  live edges = shape.board.bounds().corners().map(corner => frame.place(corner))
  live length = board_caption(shape.board.length, Segment(@edges[2], @edges[3]))
  live width = board_caption(shape.board.width, Segment(@edges[1], @edges[2]))
  live labels =
    arrange(shape.corners, frame, size, board_lines(@edges) + lines, captions + [@length, @width])

  <Dimension from={@edges[2]} to={@edges[3]} words={@length.words} stand_off={dimension_stand_off}/>
  <Dimension from={@edges[1]} to={@edges[2]} words={@width.words} stand_off={dimension_stand_off}/>
  <g class="sides">
    for i, figure in @labels.1 key i {
      <Caption line={figure.spine} words={figure.words} stand_off={0.0}/>
    }
  </g>
  for i, letter in @labels.0 key i {
    at = letter.spine.at(0.5)
    if shape.corners.get(i) is some(corner) and leader(frame.place(corner), letter) is some(line) {
      <path class="leader" d={drafting.path([line.from, line.to])}/>
    }
    <text class="letter" x={at.x} y={at.y}>{letter.words}</text>
  }
}
