// A tread on its board, with its front edge, the next step's, and the walking line.
import ../geometry/vector { Segment, Vector }
import ../rules/boards { Board }
import ../rules/stair { Stair }
import ../rules/treads { Tread }
import ./drafting { Caption }
import ./lettering { Label }
import ./shape_drawing { Paper, ShapeDrawing }
import ./wording

// The steps' sheets stand in rows, so their drawings are all one size.
pub fn paper_for(board: Board) -> Paper { Paper(board, Vector(340.0, 170.0)) }

pub view TreadDrawing(stair: Stair, tread: Tread) {
  live step = stair.steps[tread.number - 1]
  live paper = paper_for(tread.shape.board)
  live walk =
    List.filled_by(13, i => on_paper(stair.course.walking_point(@step.station_at(F64(i) / 12.0))))
  live back = Segment(on_paper(@step.back.from), on_paper(@step.back.to))
  live mid_walk = Segment(@walk[5], @walk[7])

  fn on_paper(point: Vector) -> Vector { @paper.frame.place(tread.shape.board.place(point)) }

  <ShapeDrawing
    title="Step {tread.number}"
    shape={tread.shape}
    paper={@paper}
    lines={[@back, Segment(@walk[0], @walk[6]), Segment(@walk[6], @walk[12])]}
    captions={[Label.beside(wording.going(stair), @mid_walk)]}
  >
    <path
      class="tread"
      class.tapered={@step.is_tapered()}
      d={@paper.frame.shape(tread.shape.corners)}
    />
    <path class="guide" d={drafting.path([@back.from, @back.to])}/>
    <path class="front" d={drafting.path([on_paper(@step.front.from), on_paper(@step.front.to)])}/>
    <path class="walking-line" d={drafting.path(@walk)}/>
    <g class="going"><Caption line={@mid_walk} words={wording.going(stair)}/></g>
  </ShapeDrawing>
}
