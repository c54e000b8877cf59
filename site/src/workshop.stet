// The design that's on the bench, and all that follows from it.
import storage
import extra/undo
import ./geometry/vector { Vector }
import ./rules/checks
import ./rules/design { Design }
import ./rules/moves { Grip }
import ./rules/route { Route }
import ./rules/stair { set_out }
import ./rules/string_boards
import ./rules/treads { treads_of }

data Drag { grip: Grip, shift: Vector }

var history = undo.History<Design>.new()

// Undo mustn't erase what another tab has done.
live saved = storage.slot("design", Design {}, on.outside_change: @history.clear())

pub live kept = @saved.value
pub live is_unreadable = @saved.is_unreadable
pub live can_undo = @history.can_undo()
pub live can_redo = @history.can_redo()

// A drag only changes what's shown until it's dropped, so canceling one has nothing to put back.
var drag: Drag? = none
var picked_number: Int? = none

pub live current = match @drag {
  some(held) => Design { ..@kept, route: moves.moved(@kept, held.grip, held.shift) }
  none => @kept
}

pub live layout = set_out(@current)
pub live report = checks.inspect(@layout)

// The cutting list and the steps' sheets are too much to redraw at each move, so they wait for the
// drop.
pub live kept_layout = set_out(@kept)
pub live kept_report = checks.inspect(@kept_layout)
pub live treads = treads_of(@kept_layout)
pub live blanks = string_boards.blanks(@kept_layout)

// Until a step is picked, the one with the least headroom is shown.
pub live selected = @layout.steps.first_where(step => step.number == @picked_number)
  else @layout.steps[(@report.lowest()?.number else 1) - 1]

pub fn select(number: Int) { @picked_number = number }

pub fn change(make_change: fn(edit Design)) {
  var changed = copy @kept
  make_change(edit changed)
  if changed == @kept { return }
  @history.record(@kept)
  @saved.set(changed)
}

pub fn step_back() {
  var restored = copy @kept
  if @history.undo(edit restored) { @saved.set(restored) }
}

pub fn step_forward() {
  var restored = copy @kept
  if @history.redo(edit restored) { @saved.set(restored) }
}

// A new route has its own tightest step, which is the one to look at.
pub fn set_route(route: Route) {
  change(it => it.route = route)
  @picked_number = none
}

pub fn nudge(grip: Grip, shift: Vector) { set_route(moves.moved(@kept, grip, shift, snaps: false)) }

pub fn pull(grip: Grip, shift: Vector) {
  @drag = Drag { grip, shift }
  @picked_number = none
}

pub fn drop() {
  route = copy @current.route
  cancel_drag()
  set_route(route)
}

pub fn cancel_drag() { @drag = none }
