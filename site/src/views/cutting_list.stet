// Every step's figures, and the board to order for each tread and string.
import browser
import csv
import fields
import icons { Icon }
import extra/data_table
import ../rules/checks { Flaw, Report }
import ../rules/design { Timber }
import ../rules/stair { Stair }
import ../rules/string_boards { Blank }
import ../rules/treads { Tread }
import ../workshop { change }

// A string has its name in place of a step's number, and none of a step's figures.
data Line {
  step: Text,
  rise: Int? = none,
  height: Int? = none,
  inner_end: Int? = none,
  headroom: Int? = none,
  board_length: Int,
  board_width: Int,
  thickness: Int,
}

pub Line is fields.Fields
Line is csv.Csv

fn lines(stair: Stair, report: Report, treads: [Tread]) -> List<Line> {
  List.filled_by(treads.size, i => Line {
    step: "{stair.steps[i].number}",
    rise: stair.steps[i].rise,
    height: stair.steps[i].level,
    inner_end: report.readings[i].inner_end,
    headroom: report.readings[i].headroom,
    board_length: treads[i].shape.board.length,
    board_width: treads[i].shape.board.width,
    thickness: stair.design.timber.thickness,
  })
}

fn string_line(blank: Blank, thickness: Int) -> Line {
  Line {
    step: blank.name.text(),
    board_length: blank.shape.board.length,
    board_width: blank.shape.board.width,
    thickness,
  }
}

fn download(rows: [Line]) {
  var writer = csv.Writer.for_people(',')
  writer.write_header<Line>()
  for row in rows { writer.write_record(row) }
  Files.download(File([writer.take_text()], "cutting-list.csv"))
}

table flaw_in(field: Str) -> Flaw? {
  "step"      => :in_wall
  "inner_end" => :narrow
  "headroom"  => :low
  else        => none
}

pub view CuttingList(stair: Stair, report: Report, treads: List<Tread>, blanks: List<Blank>) {
  live string_thickness = stair.design.strings.thickness
  live rows =
    lines(stair, report, treads) + blanks.map(blank => string_line(blank, @string_thickness))
  live columns = [
    data_table.column("step", "Step", sortable: false, numeric: true),
    data_table.column("rise", "Rise", sortable: false),
    data_table.column("height", "Height", sortable: false),
    data_table.column("inner_end", "Inner end", sortable: false),
    data_table.column("headroom", "Headroom", sortable: false),
    data_table.column("board_length", "Board", sortable: false),
  ]
  live table = data_table.table(@rows, row => row.step, @columns, is_paged: false)
  live of_treads = F64(treads.sum(tread => tread.shape.board.area())) / 1e6
  live of_strings = F64(blanks.sum(blank => blank.shape.board.area())) / 1e6
  live square_meters = @of_treads + @of_strings
  live cubic_meters =
    (@of_treads * F64(stair.design.timber.thickness) + @of_strings * F64(@string_thickness)) / 1e3

  <section class="panel" id="list">
    <header>
      <h2>"Cutting list"</h2>
      <p class="total">
        "{@rows.size} boards, {@square_meters.to_fixed(2)} m², {@cubic_meters.to_fixed(3)} m³"
      </p>
      <button class="ghost small end" on.click={download(@rows)}>
        <Icon name={icons.download}/>"Download CSV"
      </button>
    </header>
    <TimberFields timber={stair.design.timber}/>
    <data_table.Table table={@table} label="Cutting list" cards={false} class="compact">
      view cell(row, field) {
        if blanks.first_where(blank => blank.name.text() == row.step) is some(blank) {
          <StringCell row={row} field={field} is_named={report.clash(blank.name) is not none}/>
        } else {
          <StepCell row={row} field={field} report={report}/>
        }
      }
    </data_table.Table>
    <p class="note">
      "A last rise of {stair.rises[stair.steps.size]} reaches the upper floor, at {stair.design.house.floor_height}."
    </p>
  </section>
}

view StepCell(row: Line, field: Str, report: Report) {
  live is_faulty = flaw_in(field) is some(flaw)
    and row.step.to_int() is some(number)
    and report.names(flaw, number)

  <span class.fault={@is_faulty}>
    match field {
      "step" => "{row.step}"
      "rise" => if row.rise is some(rise) { "{rise}" }
      "height" => if row.height is some(height) { "{height}" }
      "inner_end" => if row.inner_end is some(depth) { "{depth}" }
      "headroom" => if row.headroom is some(height) { "{height}" } else { "open" }
      else => "{row.board_length} × {row.board_width}"
    }
  </span>
}

// The thickness above the list is the treads', so a string gives its own.
view StringCell(row: Line, field: Str, is_named: Bool) {
  <span class="of-string" class.fault={is_named and field == "step"}>
    if field == "step" { "{row.step}" }
    if field == "board_length" { "{row.board_length} × {row.board_width} × {row.thickness}" }
  </span>
}

view TimberFields(timber: Timber) {
  <div class="timber">
    <label>
      "Thickness"
      <input
        type="number"
        min="15"
        max="100"
        value={timber.thickness}
        on.change={change(it => it.timber.thickness = value)}
      />
    </label>
    <label>
      "Nosing"
      <input
        type="number"
        min="0"
        max="60"
        value={timber.nosing}
        on.change={change(it => it.timber.nosing = value)}
      />
    </label>
    <label>
      <input
        type="checkbox"
        checked={timber.is_grain_along_front}
        on.change={change(it => it.timber.is_grain_along_front = checked)}
      />
      "Grain along the front edge"
    </label>
  </div>
}
