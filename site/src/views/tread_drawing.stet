// A dimensioned drawing of one tread, as it lies on its board.
import ../geometry/vector { Segment, Vector }
import ../rules/stair { Stair }
import ../rules/treads { Tread }
import ./drafting { Caption, Frame }
import ./lettering { BoardFigures, Label }
import ./wording

const sheet = Vector(420.0, 250.0)

pub view TreadDrawing(stair: Stair, tread: Tread) {
  live step = stair.steps[tread.number - 1]
  live board = tread.shape.board
  live frame = Frame(@board.bounds(), sheet - Vector(20.0, 20.0), 30.0)
  live walk =
    List.filled_by(13, i => on_sheet(stair.course.walking_point(@step.station_at(F64(i) / 12.0))))
  live back = Segment(on_sheet(@step.back.from), on_sheet(@step.back.to))
  live lines = [@back, Segment(@walk[0], @walk[6]), Segment(@walk[6], @walk[12])]
  live mid_walk = Segment(@walk[5], @walk[7])

  fn on_sheet(point: Vector) -> Vector { @frame.place(@board.place(point)) }

  <svg
    class="drawing"
    viewBox="0 0 {sheet.x} {sheet.y}"
    role="img"
    aria-label="Step {tread.number} on its board"
  >
    <path class="board" d={@frame.shape(@board.bounds().corners())}/>
    <path class="tread" class.tapered={@step.is_tapered()} d={@frame.shape(tread.shape.corners)}/>
    <path class="guide" d={drafting.path([@back.from, @back.to])}/>
    <path class="front" d={drafting.path([on_sheet(@step.front.from), on_sheet(@step.front.to)])}/>
    <path class="walking-line" d={drafting.path(@walk)}/>
    <g class="going"><Caption line={@mid_walk} words={wording.going(stair)}/></g>
    <BoardFigures
      board={@board}
      outline={tread.shape.corners}
      frame={@frame}
      size={sheet}
      lines={@lines}
      captions={[Label.beside(wording.going(stair), @mid_walk)]}
    />
  </svg>
}
