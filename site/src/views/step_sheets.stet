// A sheet for each step, with all that's needed to mark it out.
import browser
import icons { Icon }
import extra/data_table
import ../rules/checks { Flaw, Report }
import ../rules/marks { Mark, marks_of }
import ../rules/stair { Stair }
import ../rules/treads { Tread }
import ./template
import ./tread_drawing { TreadDrawing }

table warning(flaw: Flaw) -> Str {
  :low     => "short of headroom"
  :narrow  => "too narrow"
  :in_wall => "in the wall"
}

fn download(tread: Tread) {
  Files.download(File([template.svg(tread)], "step-{tread.number}.svg"))
}

pub view StepSheets(stair: Stair, report: Report, treads: List<Tread>) {
  <section class="sheets whole-row">
    <header class="whole-row">
      <h2>"The steps, one by one"</h2>
      <p class="note">
        "Each lies top side up on its board. The heavy line is its front edge, and the dashed one is where the next step's front edge falls. "
        "Mark each corner along from the board's left end, and up from its bottom edge. "
        if stair.design.strings.is_on {
          "Sizes are finished and include the tongues, so add your own only for sawing."
        } else {
          "Sizes are finished, so add your own for sawing and for housings."
        }
      </p>
    </header>
    for tread in treads {
      <article class="panel" id="step-{tread.number}">
        <header>
          <h3>"Step {tread.number}"</h3>
          <p>
            "{tread.shape.board.length} × {tread.shape.board.width} × {stair.design.timber.thickness}"
          </p>
          for flaw in Flaw.all if report.names(flaw, tread.number) {
            <span class="badge danger">{warning(flaw)}</span>
          }
          <button
            class="ghost small end"
            aria-label="Full-size template of step {tread.number}"
            on.click={download(tread)}
          >
            <Icon name={icons.download}/>"Template"
          </button>
        </header>
        <TreadDrawing stair={stair} tread={tread}/>
        <Marks marks={marks_of(tread.shape)} label="Corners of step {tread.number}"/>
      </article>
    }
  </section>
}

pub view Marks(marks: List<Mark>, label: Str) {
  live columns = [
    data_table.column("letter", "Corner", sortable: false),
    data_table.column("along", "Along", sortable: false),
    data_table.column("up", "Up", sortable: false),
    data_table.column("degrees", "Angle", sortable: false),
    data_table.column("to_next", "To next", sortable: false),
  ]
  live table = data_table.table(marks, mark => mark.letter, @columns, is_paged: false)

  <data_table.Table table={@table} label={label} cards={false} class="compact">
    view cell(mark, field) {
      match field {
        "letter" => "{mark.letter}"
        "along" => "{mark.along}"
        "up" => "{mark.up}"
        "degrees" => "{mark.degrees.to_fixed(1)}°"
        else => "{mark.to_next}"
      }
    }
  </data_table.Table>
}
