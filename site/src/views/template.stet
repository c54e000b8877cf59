// A tread's or a string's outline at full size, as an SVG file for a plotter or a router.
import ../geometry/vector { Vector }
import ../rules/boards { Shape }
import ../rules/string_boards { Blank }
import ../rules/treads { Tread }
import ./drafting

const margin = 10

pub data Template {
  title: Text,
  file_name: Text,
  shape: Shape,
  housings: List<List<Vector>> = [],
  mitre_lines: List<List<Vector>> = [],
}

pub fn Template.of_tread(tread: Tread) -> Template {
  Template {
    title: "Step {tread.number}",
    file_name: "step-{tread.number}.svg",
    shape: tread.shape,
  }
}

pub fn Template.of_string(blank: Blank, thickness: Int) -> Template {
  Template {
    title: blank.name.text(),
    file_name: "string-{blank.name.side.name}-{blank.name.flight}.svg",
    shape: blank.shape,
    housings: blank.housing_outlines(),
    mitre_lines: blank.mitre_lines(thickness),
  }
}

pub fn Template.svg(self) -> Text {
  board = @shape.board
  (length, width) = (board.length + 2 * margin, board.width + 2 * margin)
  paths = [outline(board.bounds().corners(), "silver"), outline(@shape.corners, "black")]
    + @housings.map(corners => outline(corners, "blue"))
    + @mitre_lines.map(line => outline(line, "red"))
  """
    <svg xmlns="http://www.w3.org/2000/svg" width="{length}mm" height="{width}mm" viewBox="-{margin} -{margin} {length} {width}">
      <title>{@title}</title>
      {paths.join("\n  ")}
    </svg>
    """
}

fn outline(corners: [Vector], color: Str) -> Text {
  """
    <path d="{drafting.path(corners)} Z" stroke="{color}" stroke-width="0.5" fill="none"/>
    """
}
