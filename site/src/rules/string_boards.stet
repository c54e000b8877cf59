// Lays each string on the smallest board that it can be cut from.
import fields
import ../geometry/incline
import ../geometry/polygon
import ../geometry/vector { Vector }
import ./boards { Shape }
import ./faces { Name }
import ./marks { marking }
import ./stair { Stair }
import ./strings { String }

// A string, housed face up on its board.
pub data Blank { key name: Name, string: String, shape: Shape }

pub fn blanks(stair: Stair) -> List<Blank> {
  strings.develop(stair).map(string => blank(string, stair.design.strings.thickness))
}

fn blank(string: String, thickness: Int) -> Blank {
  outline = string.outline(thickness)
  board = boards.smallest_board(outline.map(upright), upright(Vector(1.0, 1.0).unit()))
  var laid = Blank { name: string.face.name, string, shape: Shape { board, corners: [] } }
  laid.shape.corners = outline.map(corner => laid.place(corner))

  // In a mirror they'd go clockwise.
  if laid.name.side == :right { laid.shape.corners[1..].reverse() }
  laid
}

// On a board, as on the screen, y points down.
fn upright(point: Vector) -> Vector { Vector(point.x, -point.y) }

// Where a point of the string falls on its board. Seen from the treads, a left string climbs to the
// right, and a right one is its mirror image.
pub fn Blank.place(self, point: Vector) -> Vector {
  on_left = @shape.board.place(upright(point))
  if @name.side == :left {
    on_left
  } else {
    Vector(F64(@shape.board.length) - on_left.x, on_left.y)
  }
}

pub fn Blank.housing_outlines(self) -> List<List<Vector>> {
  @string.housings.map(housing => housing.outline().map(corner => @place(corner)))
}

// A plumb line at each mitre, where its cut comes out on the string's shorter side. That's the face
// at an outer mitre, and the back at an inner one.
pub fn Blank.mitre_lines(self, thickness: Int) -> List<List<Vector>> {
  face = @string.face
  var lines = List<List<Vector>>()
  for (end, at, inward) in [(face.lower, 0.0, 1.0), (face.upper, face.length, -1.0)] {
    x = if end == :inner_mitre { at + inward * F64(thickness) } else { at }
    if end == :square or not (0.0 <= x <= face.length) { continue }
    heights = [max(0.0, incline.height_at(@string.bottom, x)), incline.height_at(@string.top, x)]
    lines.push(heights.map(y => @place(Vector(x, y))))
  }

  lines
}

// A housing's place on its string, and how to mark the two ends of its top line on the board.
pub data HousingMark {
  key step: Int,
  height: Int,
  start: Int,
  end: Int,
  start_along: Int,
  start_up: Int,
  end_along: Int,
  end_up: Int,
}

pub HousingMark is fields.Fields

pub fn Blank.housing_marks(self) -> List<HousingMark> {
  @string.housings.map(housing => {
    (start_along, start_up) =
      marking(@shape.board, @place(Vector(housing.from(), F64(housing.top))))
    (end_along, end_up) = marking(@shape.board, @place(Vector(housing.to(), F64(housing.top))))
    HousingMark {
      step: housing.step,
      height: housing.top,
      start: polygon.round(housing.from()),
      end: polygon.round(housing.to()),
      start_along,
      start_up,
      end_along,
      end_up,
    }
  })
}
