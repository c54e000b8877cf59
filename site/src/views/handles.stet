// The handles on the plan, which move with a pointer or the arrow keys.
import ../geometry/vector { Vector }
import ../gesture
import ../rules/course { Course }
import ../rules/moves { Grip }
import ../workshop
import ./drafting { Frame }

pub view Handles(course: Course, frame: Frame) {
  live first = course.flights[0]

  for index, flight in course.flights key index {
    // The handle is on the inner side, clear of the dimension. A very short flight has no room for
    // one, and is moved by its turn.
    if flight.length * frame.scale < 24.0 { continue }
    middle = course.across(flight, flight.station + flight.length / 2.0)
    at = if course.inner_side(index) == :left { middle.from } else { middle.to }
    <Handle
      grip={:flight(index)}
      label="Move flight {index + 1}"
      at={frame.place(at)}
      axis={flight.ahead.to_right()}
    />
  }
  for index, turn in course.turns key index {
    <Handle
      grip={:turn(index)}
      label="Move turn {index + 1}"
      at={frame.place(course.outer_corner(turn))}
    />
  }
  <Handle
    grip={:foot}
    label="Move the foot"
    at={frame.place(@first.start) - @first.ahead * 9.0}
    axis={@first.ahead}
  />
}

// With no `axis`, it moves both ways.
view Handle(grip: Grip, label: Str, at: Vector, axis: Vector? = none) {
  fn nudge(event: KeyEvent) {
    direction = arrow(event.key) else return
    event.prevent_default()
    workshop.nudge(grip, direction * if event.shift { 1.0 } else { 10.0 })
  }

  <g
    class="handle"
    transform="translate({at.x} {at.y})"
    role="button"
    tabindex="0"
    aria-label={label}
    on.pointerdown={gesture.begin(event, grip)}
    on.keydown={nudge(event)}
  >
    <circle class="reach" r="20"/>
    <circle class="knob" r="11"/>
    if axis?.x != 0.0 {
      <path d="M -7 0 H 7 M -4.5 -2.5 L -7 0 l 2.5 2.5 M 4.5 -2.5 L 7 0 l -2.5 2.5"/>
    }
    if axis?.y != 0.0 {
      <path d="M 0 -7 V 7 M -2.5 -4.5 L 0 -7 l 2.5 2.5 M -2.5 4.5 L 0 7 l 2.5 -2.5"/>
    }
  </g>
}

table arrow(key: Str) -> Vector? {
  "ArrowUp"    => Vector(0.0, -1.0)
  "ArrowRight" => Vector(1.0, 0.0)
  "ArrowDown"  => Vector(0.0, 1.0)
  "ArrowLeft"  => Vector(-1.0, 0.0)
  else         => none
}
