// What a step's sheet and a string's have in common. `name` is what a label calls it, as in
// "Corners of step 3".
import browser
import icons { Icon }
import extra/data_table
import ../rules/boards { Shape }
import ../rules/marks { marks_of }
import ./template { Template }

pub view SheetHeader(name: Str, template: Template, thickness: Int, warnings: List<Text>) {
  live board = template.shape.board

  <header>
    <h3>{template.title}</h3>
    <p>"{@board.length} × {@board.width} × {thickness}"</p>
    for warning in warnings { <span class="badge danger">{warning}</span> }
    <button
      class="ghost small end"
      aria-label="Full-size template of {name}"
      on.click={Files.download(File([template.svg()], template.file_name))}
    >
      <Icon name={icons.download}/>"Template"
    </button>
  </header>
}

pub view Corners(name: Str, shape: Shape) {
  live columns = [
    data_table.column("letter", "Corner", sortable: false),
    data_table.column("along", "Along", sortable: false),
    data_table.column("up", "Up", sortable: false),
    data_table.column("degrees", "Angle", sortable: false),
    data_table.column("to_next", "To next", sortable: false),
  ]
  live table = data_table.table(marks_of(shape), mark => mark.letter, @columns, is_paged: false)

  <data_table.Table table={@table} label="Corners of {name}" cards={false} class="compact">
    view cell(mark, field) {
      match field {
        "letter" => "{mark.letter}"
        "along" => "{mark.along}"
        "up" => "{mark.up}"
        "degrees" => "{mark.degrees.to_fixed(1)}°"
        else => "{mark.to_next}"
      }
    }
  </data_table.Table>
}
