// A tread's or a string's outline at full size, as an SVG file for a plotter or a router.
import ../geometry/vector { Vector }
import ../rules/boards { Board }
import ../rules/string_boards { Blank }
import ../rules/treads { Tread }
import ./drafting

const margin = 10

pub fn svg(tread: Tread) -> Text {
  on_board("Step {tread.number}", tread.shape.board, [outline(tread.shape.corners, "black")])
}

// The housings are blue, and the lines where mitres begin are red.
pub fn string_svg(blank: Blank, thickness: Int) -> Text {
  housings = blank.housing_outlines().map(corners => outline(corners, "blue"))
  mitres = blank.mitre_lines(thickness).map(line => outline(line, "red"))
  on_board(
    blank.name.text(),
    blank.shape.board,
    [outline(blank.shape.corners, "black")] + housings + mitres,
  )
}

fn on_board(title: Str, board: Board, paths: [Text]) -> Text {
  (length, width) = (board.length + 2 * margin, board.width + 2 * margin)
  """
    <svg xmlns="http://www.w3.org/2000/svg" width="{length}mm" height="{width}mm" viewBox="-{margin} -{margin} {length} {width}">
      <title>{title}</title>
      {outline(board.bounds().corners(), "silver")}
      {paths.join("\n  ")}
    </svg>
    """
}

fn outline(corners: [Vector], color: Str) -> Text {
  """
    <path d="{drafting.path(corners)} Z" stroke="{color}" stroke-width="0.5" fill="none"/>
    """
}
