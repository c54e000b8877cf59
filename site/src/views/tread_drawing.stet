// A dimensioned drawing of one tread, as it lies on its board.
import ../geometry/polygon
import ../geometry/vector { Segment, Vector }
import ../rules/boards { Tread }
import ../rules/stair { Stair }
import ./drafting { Caption, Dimension, Frame }
import ./wording

const sheet = Vector(420.0, 250.0)

// A side that has a letter this near its middle has its length only in the table, since a figure
// that's half covered could be misread.
const caption_room = 22.0

const letter_spacing = 14.0

pub view TreadDrawing(stair: Stair, tread: Tread) {
  live step = stair.steps[tread.number - 1]
  live board = tread.board
  live frame = Frame(@board.bounds(), sheet - Vector(20.0, 20.0), 30.0)
  live edges = @board.bounds().corners().map(corner => @frame.place(corner))
  live corners = tread.corners.map(corner => @frame.place(corner))
  live letters = letter_places(@corners)
  live walk =
    List.filled_by(13, i => on_sheet(stair.course.walking_point(@step.station_at(F64(i) / 12.0))))

  fn on_sheet(point: Vector) -> Vector { @frame.place(@board.place(point)) }

  <svg
    class="drawing"
    viewBox="0 0 {sheet.x} {sheet.y}"
    role="img"
    aria-label="Step {tread.number} on its board"
  >
    <path class="board" d={@frame.shape(@board.bounds().corners())}/>
    <path class="tread" class.tapered={@step.is_tapered()} d={@frame.shape(tread.corners)}/>
    <path class="guide" d={drafting.path([on_sheet(@step.back.from), on_sheet(@step.back.to)])}/>
    <path class="front" d={drafting.path([on_sheet(@step.front.from), on_sheet(@step.front.to)])}/>
    <path class="walking-line" d={drafting.path(@walk)}/>
    <g class="going"><Caption line={Segment(@walk[5], @walk[7])} words={wording.going(stair)}/></g>
    <Dimension from={@edges[2]} to={@edges[3]} words="board {@board.length}" stand_off={26.0}/>
    <Dimension from={@edges[1]} to={@edges[2]} words="board {@board.width}" stand_off={26.0}/>
    <g class="sides">
      for i, side in polygon.sides(tread.corners) key i {
        line = Segment(@frame.place(side.to), @frame.place(side.from))
        if @letters.all(letter => (letter - line.at(0.5)).length() >= caption_room) {
          <Caption line={line} words="{polygon.round(side.length())}"/>
        }
      }
    </g>
    for i, at in @letters key i {
      <text class="letter" x={at.x} y={at.y}>{boards.letter(i)}</text>
    }
  </svg>
}

// Each letter goes just outside its corner, or inside at a notch, and two that would overlap are
// moved apart.
fn letter_places(corners: [Vector]) -> List<Vector> {
  sides = polygon.sides(corners)
  var places = List.filled_by(sides.size, i => {
    arriving = sides[(i + sides.size - 1) % sides.size].direction()
    is_notch = arriving.cross(sides[i].direction()) > 0.0
    outward = (arriving + sides[i].direction()).unit().to_right()
    corners[i] + outward * if is_notch { -10.0 } else { 12.0 }
  })

  for i, side in sides {
    next = (i + 1) % sides.size
    overlap = max(0.0, letter_spacing - (places[next] - places[i]).length())
    places[i] -= side.direction() * overlap
    places[next] += side.direction() * overlap
  }

  places
}
