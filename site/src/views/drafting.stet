// What all the drawings have in common.
import ../geometry/polygon { Bounds }
import ../geometry/vector { Segment, Vector }

const caption_stand_off = 10.0

// Takes millimeters to the units of a drawing's sheet, so that lettering keeps its size whatever
// the scale.
pub data Frame { scale: F64, shift: Vector }

// Shows the subject as large as it can be, in the middle of the sheet.
pub fn Frame.new(subject: Bounds, sheet: Vector, margin: F64) -> Frame {
  (room, extent) = (sheet - 2.0 * margin, subject.extent())
  scale = min(room.x / max(extent.x, 1.0), room.y / max(extent.y, 1.0))
  Frame { scale, shift: sheet / 2.0 - subject.middle() * scale }
}

pub fn Frame.place(self, point: Vector) -> Vector { point * @scale + @shift }

// These give an SVG path, the first open and the second closed.
pub fn Frame.line(self, points: [Vector]) -> Text { path(points.map(point => @place(point))) }
pub fn Frame.shape(self, corners: [Vector]) -> Text { @line(corners) + " Z" }

pub fn path(points: [Vector]) -> Text {
  "M " + points.map(point => "{point.x.round_to(2)} {point.y.round_to(2)}").join(" L ")
}

pub fn caption_middle(line: Segment, stand_off: F64 = caption_stand_off) -> Vector {
  line.at(0.5) - line.direction().to_right() * stand_off
}

// Lettering that runs along a line, to its left, and is never upside down.
pub view Caption(line: Segment, words: Str, stand_off: F64 = caption_stand_off) {
  live at = caption_middle(line, stand_off: stand_off)
  live slope = line.direction().y.atan2(line.direction().x).to_degrees()
  live degrees = (@slope + 90.5).floor_mod(180.0) - 90.5

  <text transform="translate({@at.x} {@at.y}) rotate({@degrees})">{words}</text>
}

// A dimension line, which stands off to the left of the two places on the sheet that it measures.
pub view Dimension(from: Vector, to: Vector, words: Str, stand_off: F64 = 0.0, ...g) {
  live along = (to - from).unit()
  live aside = -@along.to_right()
  live line = Segment(from + @aside * stand_off, to + @aside * stand_off)
  live tick = (@along + @aside) * 3.5

  <g class="dimension" ...>
    <path d={path([from, @line.from, @line.to, to])}/>
    <path d={path([@line.from - @tick, @line.from + @tick])}/>
    <path d={path([@line.to - @tick, @line.to + @tick])}/>
    <Caption line={@line} words={words}/>
  </g>
}
