// A dimensioned drawing of a shape as it lies on its board, whether it's a tread or a string.
import ../geometry/vector { Segment, Vector }
import ../rules/boards { Board, Shape }
import ./drafting { Frame }
import ./lettering { BoardFigures, Label }

// What's left all round a board for its lettering, and below it and to its right for its
// dimensions.
const border = 30.0
const dimension_room = 20.0

// The size of a drawing, and where its board is on it.
pub data Paper { size: Vector, frame: Frame }

// The board is drawn as large as it can be in this much room.
pub fn Paper.new(board: Board, room: Vector) -> Paper {
  size = room + (2.0 * border + dimension_room)
  Paper { size, frame: Frame(board.bounds(), size - dimension_room, border) }
}

// The children draw the shape and what's on it. The lettering keeps clear of their `lines` and
// `captions`.
pub view ShapeDrawing(
  title: Str,
  shape: Shape,
  paper: Paper,
  lines: List<Segment>,
  captions: List<Label>,
  children: view(),
) {
  <svg
    class="drawing"
    viewBox="0 0 {paper.size.x} {paper.size.y}"
    role="img"
    aria-label="{title} on its board"
  >
    <path class="board" d={paper.frame.shape(shape.board.bounds().corners())}/>
    children()
    <BoardFigures
      shape={shape}
      frame={paper.frame}
      size={paper.size}
      lines={lines}
      captions={captions}
    />
  </svg>
}
