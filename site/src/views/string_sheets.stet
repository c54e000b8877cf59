// A sheet for each string, with all that's needed to mark it out.
import extra/data_table
import ../geometry/polygon
import ../rules/checks { Report }
import ../rules/clashes { Clash }
import ../rules/design { Design }
import ../rules/string_boards { Blank, HousingMark }
import ./sheet_parts { Corners, SheetHeader }
import ./string_drawing { StringDrawing }
import ./template { Template }
import ./wording

table warnings(clash: Clash?) -> List<Text> {
  some(:wall)        => ["in the wall"]
  some(:upper_floor) => ["strikes the upper floor"]
  none               => []
}

pub view StringSheets(design: Design, report: Report, blanks: List<Blank>) {
  live thickness = design.strings.thickness

  <section class="sheets whole-row" id="strings">
    <header class="whole-row">
      <h2>"The strings, one by one"</h2>
      <p class="note">
        "Each lies housed face up on its board, and a dashed line is where a mitre begins. "
        "A housing's height is from the lower floor to its top, and its start and end are level from the face's lower end. "
        "Mark the corners, and both ends of each housing's top, along from the board's left end and up from its bottom edge. Square the housing down from that line."
      </p>
    </header>
    for blank in blanks {
      (name, face) = (blank.name.text(), blank.string.face)
      <article class="panel whole-row" data-string={name}>
        <SheetHeader
          name={name}
          template={Template.of_string(blank, @thickness)}
          thickness={@thickness}
          warnings={warnings(report.clash(blank.name))}
        />
        <div class="long"><StringDrawing blank={blank} thickness={@thickness}/></div>
        <p class="note">
          "Its face is {polygon.round(face.length)} long on the plan. "
          "The lower end is {wording.string_end(face.lower, @thickness)}. "
          "The upper end is {wording.string_end(face.upper, @thickness)}. "
          "Housings are {design.timber.thickness} high and {design.strings.housing_depth} deep."
        </p>
        if blank.string.cut is some(height) {
          <p class="note head-cut">{wording.head_cut(design, height)}</p>
        }
        <div class="tables">
          <div class="housings">
            <Housings marks={blank.housing_marks()} label="Housings of {name}"/>
          </div>
          <div class="corners"><Corners name={name} shape={blank.shape}/></div>
        </div>
      </article>
    }
  </section>
}

view Housings(marks: List<HousingMark>, label: Str) {
  live columns = [
    data_table.column("step", "Step", sortable: false),
    data_table.column("height", "Height", sortable: false),
    data_table.column("start", "Start", sortable: false),
    data_table.column("end", "End", sortable: false),
    data_table.column("start_along", "Start: along, up", sortable: false),
    data_table.column("end_along", "End: along, up", sortable: false),
  ]
  live table = data_table.table(marks, mark => "{mark.step}", @columns, is_paged: false)

  <data_table.Table
    table={@table}
    label={label}
    empty="No tread meets it."
    cards={false}
    class="compact"
  >
    view cell(mark, field) {
      match field {
        "step" => "{mark.step}"
        "height" => "{mark.height}"
        "start" => "{mark.start}"
        "end" => "{mark.end}"
        "start_along" => "{mark.start_along}, {mark.start_up}"
        else => "{mark.end_along}, {mark.end_up}"
      }
    }
  </data_table.Table>
}
