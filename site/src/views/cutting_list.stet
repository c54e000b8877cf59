// Every step's figures, and the board to order for each tread and string.
import browser
import csv
import fields
import icons { Icon }
import extra/data_table
import ../rules/boards { Board }
import ../rules/checks { Flaw, Report }
import ../rules/design { Timber }
import ../rules/stair { Stair }
import ../rules/string_boards { Blank }
import ../rules/treads { Tread }
import ../workshop { change }
import ./number_field { NumberField }

// One board to order, and what it's for.
data Row { part: Part, length: Int, width: Int, thickness: Int }

type Part = step(StepFigures) | string(name: Text, has_clash: Bool)

// A step with no headroom figure has only the opening overhead.
data StepFigures { number: Int, rise: Int, height: Int, inner_end: Int, headroom: Int? }

pub Row is fields.Fields
pub Part is fields.Fields
pub StepFigures is fields.Fields

fn step_row(stair: Stair, report: Report, tread: Tread) -> Row {
  (step, reading) = (stair.steps[tread.number - 1], report.readings[tread.number - 1])
  figures = StepFigures {
    number: step.number,
    rise: step.rise,
    height: step.level,
    inner_end: reading.inner_end,
    headroom: reading.headroom,
  }

  Row(:step(figures), tread.shape.board, stair.design.timber.thickness)
}

fn string_row(stair: Stair, report: Report, blank: Blank) -> Row {
  has_clash = report.clash(blank.name) is not none
  Row(:string(blank.name.text(), has_clash), blank.shape.board, stair.design.strings.thickness)
}

fn Row.new(part: Part, board: Board, thickness: Int) -> Row {
  Row { part, length: board.length, width: board.width, thickness }
}

fn Row.name(self) -> Text {
  match @part {
    :step(figures) => "{figures.number}"
    :string(name, _) => name
  }
}

// A spreadsheet has the same columns on every line, so a string leaves a step's figures blank.
data CsvLine {
  step: Text,
  rise: Int?,
  height: Int?,
  inner_end: Int?,
  headroom: Int?,
  board_length: Int,
  board_width: Int,
  thickness: Int,
}

CsvLine is csv.Csv

fn Row.csv_line(self) -> CsvLine {
  figures = if @part is :step(it) { some(it) } else { none }
  CsvLine {
    step: @name(),
    rise: figures?.rise,
    height: figures?.height,
    inner_end: figures?.inner_end,
    headroom: figures?.headroom,
    board_length: @length,
    board_width: @width,
    thickness: @thickness,
  }
}

fn download(rows: [Row]) {
  var writer = csv.Writer.for_people(',')
  writer.write_header<CsvLine>()
  for row in rows { writer.write_record(row.csv_line()) }
  Files.download(File([writer.take_text()], "cutting-list.csv"))
}

// The cells below draw each column, so none is a field of the rows.
fn column(field: Str, label: Str) -> data_table.Column {
  data_table.column(field, label, sortable: false, numeric: true, has_data: false)
}

table flaw_in(field: Str) -> Flaw? {
  "step"      => :in_wall
  "inner_end" => :narrow
  "headroom"  => :low
  else        => none
}

pub view CuttingList(stair: Stair, report: Report, treads: List<Tread>, blanks: List<Blank>) {
  live string_thickness = stair.design.strings.thickness
  live rows = treads.map(tread => step_row(stair, report, tread))
    + blanks.map(blank => string_row(stair, report, blank))
  live columns = [
    column("step", "Step"),
    column("rise", "Rise"),
    column("height", "Height"),
    column("inner_end", "Inner end"),
    column("headroom", "Headroom"),
    column("board", "Board"),
  ]
  live table = data_table.table(@rows, row => row.name(), @columns, is_paged: false)
  live of_treads = F64(treads.sum(tread => tread.shape.board.area())) / 1e6
  live of_strings = F64(blanks.sum(blank => blank.shape.board.area())) / 1e6
  live square_meters = @of_treads + @of_strings
  live cubic_meters =
    (@of_treads * F64(stair.design.timber.thickness) + @of_strings * F64(@string_thickness)) / 1e3

  <section class="panel" id="list">
    <header>
      <h2>"Cutting list"</h2>
      <p class="total">
        "{@rows.size} boards, {@square_meters.to_fixed(2)} m², {@cubic_meters.to_fixed(3)} m³"
      </p>
      <button class="ghost small end" on.click={download(@rows)}>
        <Icon name={icons.download}/>"Download CSV"
      </button>
    </header>
    <TimberFields timber={stair.design.timber}/>
    <data_table.Table table={@table} label="Cutting list" cards={false} class="compact">
      view cell(row, field) {
        size = "{row.length} × {row.width}"
        match row.part {
          :step(figures) => <StepCell field={field} figures={figures} board={size} report={report}/>

          // The thickness above the list is the treads', so a string gives its own.
          :string(name, has_clash) => <StringCell
            field={field}
            name={name}
            board="{size} × {row.thickness}"
            has_clash={has_clash}
          />
        }
      }
    </data_table.Table>
    <p class="note">
      "A last rise of {stair.rises[stair.steps.size]} reaches the upper floor, at {stair.design.house.floor_height}."
    </p>
  </section>
}

view StepCell(field: Str, figures: StepFigures, board: Str, report: Report) {
  <span class.fault={flaw_in(field) is some(flaw) and report.names(flaw, figures.number)}>
    match field {
      "step" => "{figures.number}"
      "rise" => "{figures.rise}"
      "height" => "{figures.height}"
      "inner_end" => "{figures.inner_end}"
      "headroom" => if figures.headroom is some(height) { "{height}" } else { "open" }
      else => "{board}"
    }
  </span>
}

view StringCell(field: Str, name: Str, board: Str, has_clash: Bool) {
  <span class="of-string" class.fault={has_clash and field == "step"}>
    if field == "step" { "{name}" }
    if field == "board" { "{board}" }
  </span>
}

view TimberFields(timber: Timber) {
  <div class="timber">
    <NumberField
      label="Thickness"
      min="15"
      max="100"
      value={timber.thickness}
      on.change={change(it => it.timber.thickness = value)}
    />
    <NumberField
      label="Nosing"
      min="0"
      max="60"
      value={timber.nosing}
      on.change={change(it => it.timber.nosing = value)}
    />
    <label>
      <input
        type="checkbox"
        checked={timber.is_grain_along_front}
        on.change={change(it => it.timber.is_grain_along_front = checked)}
      />
      "Grain along the front edge"
    </label>
  </div>
}
