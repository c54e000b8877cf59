// How to mark a shape's corners on its board.
import fields
import ../geometry/polygon
import ../geometry/vector { Segment, Vector }
import ./boards { Board, Shape }

// One corner: where it is on the board, the length of the side that leaves it, and its angle.
pub data Mark { key letter: Text, along: Int, up: Int, to_next: Int, degrees: F64 }
pub Mark is fields.Fields

// After Z come AA, AB and so on.
pub fn letter(corner: Int) -> Text {
  last = "{Char('A' + u8(corner % 26))}"
  if corner < 26 { last } else { letter(corner / 26 - 1) + last }
}

expect [0, 25, 26, 27, 52].map(letter) == ["A", "Z", "AA", "AB", "BA"]

// How far a point of the board is along from its left end, and up from its near edge.
pub fn marking(board: Board, point: Vector) -> (Int, Int) {
  (polygon.round(point.x), polygon.round(F64(board.width) - point.y))
}

pub fn marks_of(shape: Shape) -> List<Mark> {
  sides = polygon.sides(shape.corners)
  List.filled_by(sides.size, i => {
    (along, up) = marking(shape.board, sides[i].from)
    Mark {
      letter: letter(i),
      along,
      up,
      to_next: polygon.round(sides[i].length()),
      degrees: inside_angle(sides[(i + sides.size - 1) % sides.size], sides[i]),
    }
  })
}

fn inside_angle(arriving: Segment, leaving: Segment) -> F64 {
  bend = leaving.direction().seen_along(arriving.direction())
  (180.0 + bend.y.atan2(bend.x).to_degrees()).round_to(1)
}
