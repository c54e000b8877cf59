// The stair unrolled along its walking line, with the ceiling that's over it.
import icons { Icon }
import ../geometry/polygon { Bounds }
import ../geometry/vector { Segment, Vector }
import ../rules/checks { Report }
import ../rules/headroom
import ../rules/stair { Stair, Step }
import ../workshop
import ./drafting { Caption, Dimension, Frame }
import ./step_shape { StepShape }

const sheet = Vector(560.0, 470.0)

// How much of each floor is shown, beyond the ends of the stair.
const floor_shown = 520.0

const climber_height = 1800.0

fn at(station: F64, height: Int) -> Vector { Vector(station, -F64(height)) }

fn block(from: Vector, to: Vector) -> List<Vector> { polygon.bounds([from, to]).corners() }

fn frame_for(stair: Stair) -> Frame {
  top = at(-floor_shown, stair.design.house.floor_height) - Vector(0.0, climber_height - 100.0)
  Frame(Bounds { low: top, high: at(stair.course.length + floor_shown, -80) }, sheet, 8.0)
}

pub view SideView(stair: Stair, report: Report, step: Step) {
  live frame = frame_for(stair)
  live pinch = headroom.pinch(stair, step)
  live standing_at = step.station_at(0.4)
  live beyond_top = stair.course.length + floor_shown * 0.8
  live floor_height = stair.design.house.floor_height

  <section class="panel" id="side">
    <header>
      <h2>"Side view"</h2>
      <p>"Unrolled along the walking line. "<span class="hint">"Pick a step to stand on."</span></p>
    </header>
    <svg
      class="drawing"
      viewBox="0 0 {sheet.x} {sheet.y}"
      role="img"
      aria-label="The stair from the side"
    >
      <Clearance stair={stair} frame={@frame}/>
      <Floors stair={stair} frame={@frame}/>
      for each in stair.steps {
        corners = block(at(each.station, 0), at(each.station_at(1.0), each.level))
        <StepShape
          step={each}
          path={@frame.shape(corners)}
          on.click={workshop.select(each.number)}
        />
      }
      <Climber feet={@frame.place(at(@standing_at, step.level))} scale={@frame.scale}/>
      <Dimension
        from={@frame.place(at(@beyond_top, 0))}
        to={@frame.place(at(@beyond_top, @floor_height))}
        words="{@floor_height}"
      />
      if @pinch is some(pinch) {
        <g
          class="headroom"
          class.faulty={report.readings[step.number - 1].has(:low, stair.design.limits)}
        >
          <Dimension
            from={@frame.place(at(pinch.station, stair.design.house.ceiling()))}
            to={@frame.place(at(pinch.station, pinch.pitch_height))}
            words="{pinch.headroom}"
            stand_off={(@standing_at + 300.0 - pinch.station) * @frame.scale}
          />
        </g>
      }
    </svg>
    <Readout step={step} step_count={stair.steps.size} clearance={@pinch?.headroom}/>
  </section>
}

view Readout(step: Step, step_count: Int, clearance: Int?) {
  <div class="stepper">
    <p class="note readout">
      "Step {step.number} is {step.level} above the floor, "
      if clearance is some(height) {
        "and has {height} of headroom over its pitch line."
      } else {
        "and is all under the opening."
      }
    </p>
    <button
      class="ghost icon small hint"
      aria-label="Go down a step"
      disabled={step.number == 1}
      on.click={workshop.select(step.number - 1)}
    >
      <Icon name={icons.chevron_left}/>
    </button>
    <button
      class="ghost icon small hint"
      aria-label="Go up a step"
      disabled={step.number == step_count}
      on.click={workshop.select(step.number + 1)}
    >
      <Icon name={icons.chevron_right}/>
    </button>
  </div>
}

// The band above the pitch line that the ceiling has to keep out of.
view Clearance(stair: Stair, frame: Frame) {
  live limit = stair.design.limits.headroom
  live pitch =
    Segment(at(-stair.going(), 0), at(stair.course.length, stair.design.house.floor_height))
  live top = Segment(@pitch.from + at(0.0, @limit), @pitch.to + at(0.0, @limit))

  <path class="clearance" d={frame.shape([@pitch.from, @pitch.to, @top.to, @top.from])}/>
  <path
    class="guide"
    d="{frame.line([@top.from, @top.to])} {frame.line([@pitch.from, @pitch.to])}"
  />
  <g class="headroom">
    <Caption
      line={Segment(frame.place(@top.at(0.3)), frame.place(@top.at(0.8)))}
      words="your limit, {@limit}"
    />
  </g>
}

view Floors(stair: Stair, frame: Frame) {
  live house = stair.design.house
  live end = stair.course.length + floor_shown

  <path class="masonry" d={frame.shape(block(at(-floor_shown, 0), at(@end, -80)))}/>
  for i, (from, to) in ceiling_spans(stair) + [(stair.course.length, @end)] key i {
    <path
      class="masonry slab"
      d={frame.shape(block(at(from, @house.ceiling()), at(to, @house.floor_height)))}
    />
  }
}

// The stretches of the walking line along which some of the stair's width is under the ceiling.
fn ceiling_spans(stair: Stair) -> List<(F64, F64)> {
  var spans = List<(F64, F64)>()
  for step in [headroom.approach(stair)] + stair.steps {
    cover = headroom.cover(stair, step) else continue
    var from = step.station_at(cover.from)
    if step.number == 0 and from < step.station + 1.0 { from = min(from, -floor_shown) }
    if spans.last() is some((start, end)) and from < end + 1.0 {
      from = start
      _ = spans.pop()
    }

    spans.push((from, step.station_at(cover.to)))
  }

  spans
}

// Someone who is 1.8 m tall, drawn in millimeters.
view Climber(feet: Vector, scale: F64) {
  <g class="climber overlay" transform="translate({feet.x} {feet.y}) scale({scale})">
    <circle cx="25" cy={110.0 - climber_height} r="110"/>
    <path d="M -75 0 L -80 -480 Q -135 -880 -105 -1060 Q -165 -1530 -10 -1555 Q 140 -1530 120 -1150 Q 115 -820 55 -470 L 25 -85 Q 160 -55 150 0 Z"/>
  </g>
}
