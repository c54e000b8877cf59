// The stair from above, in its room.
import ../geometry/polygon { Bounds }
import ../geometry/vector { Vector }
import ../gesture
import ../rules/checks { Report }
import ../rules/course { Course }
import ../rules/design { House }
import ../rules/faces { faces_of }
import ../rules/moves
import ../rules/stair { Stair }
import ../workshop
import ./drafting { Dimension, Frame }
import ./handles { Handles }
import ./step_shape { StepShape }

const sheet = Vector(560.0, 470.0)

// The room, and any of the stair or the opening that sticks out of it.
pub fn subject(stair: Stair) -> Bounds {
  house = stair.design.house
  corners = house.room().corners() + house.opening().corners()
  polygon.bounds(corners + stair.steps.flat_map(step => step.outline))
}

pub view Plan(stair: Stair) {
  // The scale holds still during a drag, or the stair would slip from under the pointer.
  live frame = Frame(subject(workshop.kept_layout), sheet, 42.0)
  live house = stair.design.house

  <section class="panel" id="plan">
    <header><h2>"Plan"</h2><p class="hint">"Drag a flight, a turn or the foot."</p></header>
    <svg
      class="drawing"
      viewBox="0 0 {sheet.x} {sheet.y}"
      role="group"
      aria-label="The stair from above"
      on.pointerdown={gesture.mark_start(event)}
      on.pointermove={gesture.follow(event, sheet.x / event.width / @frame.scale)}
      on.pointerup={gesture.finish(event)}
      on.pointercancel={gesture.cancel()}
    >
      <Walls room={@house.room()} frame={@frame}/>
      for step in stair.steps {
        <StepShape
          step={step}
          path={@frame.shape(step.outline)}
          on.pointerdown={gesture.begin(
            event,
            moves.grip_at(stair.course, step.station_at(0.5)),
            step: step.number,
          )}
        />
      }
      <g class="overlay">
        <Footprints stair={stair} report={workshop.report} frame={@frame}/>
        <Ceiling house={@house} frame={@frame}/>
        <WalkingLine stair={stair} frame={@frame}/>
        <StepNumbers stair={stair} frame={@frame}/>
        <FlightLengths course={stair.course} frame={@frame}/>
      </g>
      <Handles course={stair.course} frame={@frame}/>
    </svg>
    <ul class="legend note">
      <li class="for-room">"Room {@house.room_x} × {@house.room_y}"</li>
      <li class="for-opening">"Opening {@house.opening_x} × {@house.opening_y}"</li>
      <li class="for-line">"Walking line {polygon.round(stair.course.length)}"</li>
    </ul>
  </section>
}

pub view Walls(room: Bounds, frame: Frame) {
  live thickness = 10.0 / frame.scale
  live outside = Bounds { low: room.low - @thickness, high: room.high + @thickness }

  <path class="masonry" d="{frame.shape(@outside.corners())} {frame.shape(room.corners())}"/>
}

pub view Footprints(stair: Stair, report: Report, frame: Frame) {
  for face in faces_of(stair.design, stair.course) {
    <path
      class="string"
      class.faulty={report.clash(face.name) is not none}
      data-string={face.name.text()}
      d={frame.shape(face.footprint(stair.design.strings.thickness))}
    />
  }
}

pub view Ceiling(house: House, frame: Frame) {
  live opening = frame.shape(house.opening().corners())

  <path class="ceiling" d="{frame.shape(house.room().corners())} {@opening}"/>
  <path class="opening" d={@opening}/>
}

// Its arrow points up the stair.
pub view WalkingLine(stair: Stair, frame: Frame) {
  live course = stair.course
  live points = List.filled_by(121, i => @course.walking_point(@course.length * F64(i) / 120.0))
  live ahead = stair.design.route.arrival.outward()
  live top = frame.place(@course.walking_point(@course.length))
  live tip = @top + @ahead * 22.0
  live barb = @ahead.to_right() * 5.0

  <path class="walking-line" d="{frame.line(@points)} {drafting.path([@top, @tip])}"/>
  <path
    class="walking-line"
    d={drafting.path([@tip - @ahead * 9.0 + @barb, @tip, @tip - @ahead * 9.0 - @barb])}
  />
}

// The numbers are strung along the walking line, where their even spacing can be seen.
view StepNumbers(stair: Stair, frame: Frame) {
  live bead_size = min(1.0, stair.going() * frame.scale / 22.0)

  for step in stair.steps {
    at = frame.place(stair.course.walking_point(step.station_at(0.5)))
    <g class="bead" transform="translate({at.x} {at.y}) scale({@bead_size})">
      <circle r="9.5"/>
      <text>"{step.number}"</text>
    </g>
  }
}

// Each flight is dimensioned on its outer side.
view FlightLengths(course: Course, frame: Frame) {
  for index, flight in course.flights key index {
    if flight.length == 0.0 { continue }
    lower = course.across(flight, flight.station)
    upper = course.across(flight, flight.station + flight.length)
    turns_left = course.inner_side(index) == :left
    (from, to) = if turns_left { (upper.to, lower.to) } else { (lower.from, upper.from) }
    <Dimension
      from={frame.place(from)}
      to={frame.place(to)}
      words="{polygon.round(flight.length)}"
      stand_off={21.0}
    />
  }
}
