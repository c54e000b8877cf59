// A sheet for each step, with all that's needed to mark it out.
import ../rules/checks { Flaw, Report }
import ../rules/stair { Stair }
import ../rules/treads { Tread }
import ./sheet_parts { Corners, SheetHeader }
import ./template { Template }
import ./tread_drawing { TreadDrawing }

table warning(flaw: Flaw) -> Text {
  :low     => "short of headroom"
  :narrow  => "too narrow"
  :in_wall => "in the wall"
}

pub view StepSheets(stair: Stair, report: Report, treads: List<Tread>) {
  <section class="sheets whole-row">
    <header class="whole-row">
      <h2>"The steps, one by one"</h2>
      <p class="note">
        "Each lies top side up on its board. The heavy line is its front edge, and the dashed one is where the next step's front edge falls. "
        "Mark each corner along from the board's left end, and up from its bottom edge. "
        if stair.design.strings.is_on {
          "Sizes are finished and include the tongues, so add your own only for sawing."
        } else {
          "Sizes are finished, so add your own for sawing and for housings."
        }
      </p>
    </header>
    for tread in treads {
      name = "step {tread.number}"
      <article class="panel" id="step-{tread.number}">
        <SheetHeader
          name={name}
          template={Template.of_tread(tread)}
          thickness={stair.design.timber.thickness}
          warnings={Flaw.all.filter(flaw => report.names(flaw, tread.number)).map(warning)}
        />
        <TreadDrawing stair={stair} tread={tread}/>
        <Corners name={name} shape={tread.shape}/>
      </article>
    }
  </section>
}
