// Follows one pointer on the plan, and tells a drag from a click.
import browser
import ./geometry/vector { Vector }
import ./rules/moves { Grip }
import ./workshop

// A press that strays by fewer pixels than this is a click. A finger is less steady than a mouse.
fn slack(event: PointerEvent) -> F64 {
  if event.touch { 10.0 } else { 4.0 }
}

data Press {
  pointer: Int,
  grip: Grip,
  step: Int?,
  start: Vector = Vector {},
  is_drag: Bool = false,
}

var press: Press? = none

// `step` is the one to select, if this turns out to be a click.
pub fn begin(event: PointerEvent, grip: Grip, step: Int? = none) {
  if event.button != 0 { return }
  cancel()
  @press = Press { pointer: event.id, grip, step }
}

// The press then bubbles to the drawing. Positions are taken from its events, so that scrolling the
// page doesn't upset a drag.
pub fn mark_start(event: PointerEvent) {
  if edit @press is some(held) and held.pointer == event.id {
    held.start = Vector(event.x, event.y)
  }
}

// Last, it bubbles to the page, as does a press anywhere else. A finger is only primary if no other
// was down when it landed, so after a second one, none can drag until all have been lifted.
pub fn cancel_if_second_finger(event: PointerEvent) {
  if not event.touch { return }
  finger = browser.event_of(event.handle)?.as<browser.PointerEvent>() else return
  if not finger.is_primary { cancel() }
}

pub fn follow(event: PointerEvent, millimeters_per_pixel: F64) {
  held = @press else return
  travel = Vector(event.x, event.y) - held.start
  if event.id != held.pointer or (not held.is_drag and travel.length() < slack(event)) { return }
  workshop.pull(held.grip, travel * millimeters_per_pixel)
  @press = Press { ..held, is_drag: true }
}

pub fn finish(event: PointerEvent) {
  held = @press else return
  if event.id != held.pointer { return }
  if held.is_drag { workshop.drop() } else if held.step is some(number) { workshop.select(number) }

  @press = none
}

pub fn cancel() {
  @press = none
  workshop.cancel_drag()
}

// A button that's let go in another window is never reported.
task cancel_on_leaving {
  loop {
    await Window.wait_for(["blur"])
    cancel()
  }
}
