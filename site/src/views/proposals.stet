// The dialog that offers stairs to suit the house.
import icons { Icon }
import widgets/dialog
import ../geometry/vector { Vector }
import ../rules/design { Design }
import ../rules/fitting { Proposal }
import ../rules/route { Hand }
import ./drafting { Frame }
import ./plan { Ceiling, Footprints, WalkingLine, Walls }
import ./wording

// If fewer stairs than this fit, the nearest misses make up the number.
const fewest_shown = 3

const sheet = Vector(280.0, 220.0)

fn shape_name(turns: [Hand]) -> Text {
  match turns {
    [] => "Straight"
    [hand] => "Quarter turn {hand.name}"
    [lower, upper, ..] if lower == upper => "Half turn {lower.name}"
    [lower, upper, ..] => "Turn {lower.name}, then {upper.name}"
  }
}

pub view Proposals(design: Design, on.choose: Design, on.close) {
  live found = fitting.propose(design)
  live fit_count = @found.count(proposal => proposal.report.fits())

  <dialog.Dialog class="proposals" aria-label="Stairs for this opening" on.close={on.close()}>
    <header class="row">
      <h2>
        if @fit_count == 0 {
          "No fit found, but these come closest"
        } else {
          "Found {@fit_count.with_noun("shape that fits", "shapes that fit")}"
        }
      </h2>
      <button class="ghost icon end" aria-label="Close" on.click={on.close()}>
        <Icon name={icons.x}/>
      </button>
    </header>
    <p class="note">
      "Each is {design.width} wide, and arrives at the opening's {design.route.arrival.name} edge. You can change both under Stair."
    </p>
    <div class="choices">
      for i, proposal in @found[..max(@fit_count, fewest_shown)] key i {
        <Choice proposal={proposal} on.click={on.choose(proposal.stair.design)}/>
      }
    </div>
  </dialog.Dialog>
}

view Choice(proposal: Proposal, ...button) {
  live stair = proposal.stair
  live frame = Frame(plan.subject(@stair), sheet, 12.0)

  <button class="plain choice" ...>
    <svg class="drawing" viewBox="0 0 {sheet.x} {sheet.y}" aria-hidden="true">
      <Walls room={@stair.design.house.room()} frame={@frame}/>
      for step in @stair.steps {
        <path
          class="tread"
          class.tapered={step.is_tapered()}
          class.faulty={proposal.report.names_step(step.number)}
          d={@frame.shape(step.outline)}
        />
      }
      <Footprints stair={@stair} report={proposal.report} frame={@frame}/>
      <Ceiling house={@stair.design.house} frame={@frame}/>
      <WalkingLine stair={@stair} frame={@frame}/>
    </svg>
    <strong>{shape_name(@stair.design.route.turns)}</strong>
    <span class="note">
      "{@stair.rises.size} rises of {wording.rise(@stair)}, going {wording.going(@stair)}"
    </span>
    if proposal.report.fits() { <span class="badge success">"Fits"</span> }
    for i, fault in proposal.report.faults key i {
      <small class="danger">{wording.describe(fault, @stair, proposal.report).0}</small>
    }
  </button>
}
