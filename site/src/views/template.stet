// A tread's outline at full size, as an SVG file for a plotter or a router.
import ../geometry/vector { Vector }
import ../rules/boards { Tread }
import ./drafting

const margin = 10

pub fn svg(tread: Tread) -> Text {
  (length, width) = (tread.board.length + 2 * margin, tread.board.width + 2 * margin)
  """
    <svg xmlns="http://www.w3.org/2000/svg" width="{length}mm" height="{width}mm" viewBox="-{margin} -{margin} {length} {width}">
      <title>Step {tread.number}</title>
      {outline(tread.board.bounds().corners(), "silver")}
      {outline(tread.corners, "black")}
    </svg>
    """
}

fn outline(corners: [Vector], color: Str) -> Text {
  """
    <path d="{drafting.path(corners)} Z" stroke="{color}" stroke-width="0.5" fill="none"/>
    """
}
