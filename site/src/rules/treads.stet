// The shape that each tread is sawn to: its step, a strip under the next one's nosing, and tongues.
import ../geometry/polygon
import ../geometry/vector { Segment, Vector }
import ./boards { Shape }
import ./housings
import ./stair { Stair, Step }

// Beyond this, a step in a tight half turn can curl back to its own front edge's line.
const longest_usual_going = 400.0

// It lies top side up on its board.
pub data Tread { key number: Int, shape: Shape }

pub fn treads_of(stair: Stair) -> List<Tread> { stair.steps.map(step => tread_of(stair, step)) }

fn tread_of(stair: Stair, step: Step) -> Tread {
  corners = polygon.tidy(housings.with_tongues(stair, step, nosed_outline(stair, step)))
  front = step.front.direction()
  board = if stair.design.timber.is_grain_along_front {
    boards.board_along(corners, front)
  } else {
    boards.smallest_board(corners, front)
  }

  shape = Shape { board, corners: corners.map(corner => board.place(corner)) }
  Tread { number: step.number, shape }
}

// What's seen of the step, and the strip of it that lies under the next one's nosing. The top step
// has no such strip, since it stops against the opening's edge. The tongues aren't in it.
pub fn nosed_outline(stair: Stair, step: Step) -> List<Vector> {
  if stair.design.timber.nosing == 0 { return step.outline }
  above = stair.steps.get(step.number) else return step.outline
  strip = nosing_of(stair, above)

  // The strip begins with the edge that the two share, and the rest of it takes that edge's place.
  shared = polygon.sides(step.outline).find(Segment(step.back.to, step.back.from))
    else panic("an outline has its step's back edge")
  step.outline[..=shared] + strip[2..] + step.outline[shared + 1..]
}

// The strip along a step's front edge, from string to string.
fn nosing_of(stair: Stair, step: Step) -> List<Vector> {
  (nosing, front) = (F64(stair.design.timber.nosing), step.front)
  var strip = polygon.clip_first_piece(step.outline, point => nosing - front.offset_of(point))

  // A very long step may go round a turn and run on beside its front edge's line, or come back
  // across it. Those parts of it aren't its nosing.
  if stair.has_long_steps() or stair.going() > longest_usual_going {
    strip = polygon.clip(strip, point => nosing + (point - front.from).dot(front.direction()))
    strip = polygon.clip(strip, point => nosing - (point - front.to).dot(front.direction()))
  }

  strip
}
