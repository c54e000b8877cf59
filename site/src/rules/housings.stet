// Where the treads' ends meet the strings. One record gives both the housing that's cut in a string
// and the tongue that fills it.
import ../geometry/polygon
import ../geometry/vector { Segment, Vector }
import ./faces { Face, Name, faces_of }
import ./spacing { Micrometers }
import ./stair { Stair, Step }

// An edge that's up to a hair past a corner counts as being at it, so this has to be more.
const touch = 2.0 * polygon.hair

// An end that's shorter than this is a sharp tip. Any longer one has its two ends clearly apart.
const shortest = 0.05

// Its top and bottom are heights above the lower floor. Its start and end are measured level, from
// the lower end of its string's face.
pub data Housing {
  string: Name,
  key step: Int,
  top: Int,
  bottom: Int,
  start: Micrometers,
  end: Micrometers,
}

pub fn Housing.from(self) -> F64 { F64(@start) / 1000.0 }
pub fn Housing.to(self) -> F64 { F64(@end) / 1000.0 }

// The housing for a step's tread, if that meets this face. `outline` has the nosing, but no
// tongues.
pub fn housing(stair: Stair, step: Step, outline: [Vector], face: Face) -> Housing? {
  // A tread's end runs along a face just once.
  line = Segment(face.at(0.0), face.at(face.length))
  ends = polygon.sides(outline).filter(side => is_on(line, side.from) and is_on(line, side.to))
  places = ends.flat_map(side => [face.along(side.from), face.along(side.to)])
  (first, last) = (try places.min(), try places.max())
  if last - first < shortest { return none }

  from = if first <= touch { 0.0 } else { first }
  to = if last >= face.length - touch { face.length } else { last }
  Housing {
    string: face.name,
    step: step.number,
    top: step.level,
    bottom: step.level - stair.design.timber.thickness,
    start: polygon.round(from * 1000.0),
    end: polygon.round(to * 1000.0),
  }
}

// It's anticlockwise from its bottom front corner, with x along the face and y above the floor.
pub fn Housing.outline(self) -> List<Vector> {
  (top, bottom) = (F64(@top), F64(@bottom))
  [Vector(@from(), bottom), Vector(@to(), bottom), Vector(@to(), top), Vector(@from(), top)]
}

fn is_on(line: Segment, point: Vector) -> Bool { line.distance_to(point) <= touch }

// A tread's outline, with a tongue for each of its housings.
pub fn with_tongues(stair: Stair, step: Step, outline: [Vector]) -> List<Vector> {
  // With the front edge's left end last, neither of the tread's ends is split.
  var corners = outline[1..] + outline[..1]
  var housed = List<Name>()
  for face in faces_of(stair.design, stair.course) {
    slot = housing(stair, step, outline, face) else continue
    base = Segment(face.at(slot.from()), face.at(slot.to()))
    first = corners.find_where(corner => is_on(base, corner)) else panic("a housing has ends")
    last = corners.find_last_where(corner => is_on(base, corner)) else first

    // The outline goes up the right side, and down the left.
    var tongue = face.section(slot.from(), slot.to(), F64(stair.design.strings.housing_depth))
    if face.name.side == :left { tongue.reverse() }
    corners = corners[..first] + tongue + corners[last + 1..]

    // Two tongues that meet on an inner mitre are one piece, with no cut between them.
    if face.lower == :inner_mitre
        and housed.has(Name { ..face.name, flight: face.name.flight - 1 }) {
      corners.retain(corner => (corner - face.start).length() > polygon.hair)
    }

    housed.push(face.name)
  }

  // It begins at the left end of the front again, or at the tip of the tongue that's there.
  is_left_housed = housed.any(name => name.side == :left)
  at = corners.size - if is_left_housed { 2 } else { 1 }
  corners[at..] + corners[..at]
}
