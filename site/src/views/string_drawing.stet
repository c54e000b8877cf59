// A string on its board, with its numbered housings and the lines where its mitres begin.
import ../geometry/polygon
import ../geometry/vector { Vector }
import ../rules/boards { Board }
import ../rules/string_boards { Blank }
import ./drafting
import ./lettering { Label }
import ./shape_drawing { Paper, ShapeDrawing }

const most_room = Vector(760.0, 300.0)

// A string has a whole row, so its drawing is only as high as its board needs.
pub fn paper_for(board: Board) -> Paper {
  height = most_room.x * F64(board.width) / F64(board.length)
  Paper(board, Vector(most_room.x, min(most_room.y, height)))
}

pub view StringDrawing(blank: Blank, thickness: Int) {
  live paper = paper_for(blank.shape.board)
  live housings =
    blank.housing_outlines().map(outline => outline.map(corner => @paper.frame.place(corner)))
  live numbers = List.filled_by(
    @housings.size,
    i => Label(
      "{blank.string.housings[i].step}",
      polygon.bounds(@housings[i]).middle(),
      Vector(1.0, 0.0),
    ),
  )

  <ShapeDrawing
    title={blank.name.text()}
    shape={blank.shape}
    paper={@paper}
    lines={@housings.flat_map(corners => polygon.sides(corners))}
    captions={@numbers}
  >
    <path class="sawn" d={@paper.frame.shape(blank.shape.corners)}/>
    for i, corners in @housings key i { <path class="housing" d="{drafting.path(corners)} Z"/> }
    for i, line in blank.mitre_lines(thickness) key i {
      <path class="guide" d={@paper.frame.line(line)}/>
    }
    for i, number in @numbers key i {
      middle = number.spine.at(0.5)
      <text class="housed" x={middle.x} y={middle.y}>{number.words}</text>
    }
  </ShapeDrawing>
}
