// The design that's on the bench, and all that follows from it.
import ./rules/checks
import ./rules/design { Design }
import ./rules/route { Route }
import ./rules/stair { set_out }

pub var current = Design {}
pub live layout = set_out(@current)
pub live report = checks.inspect(@layout)

var picked_number: Int? = none

// Until a step is picked, the one with the least headroom is shown.
pub live selected = @layout.steps.first_where(step => step.number == @picked_number)
  else @layout.steps[(@report.lowest()?.number else 1) - 1]

pub fn select(number: Int) { @picked_number = number }

pub fn change(make_change: fn(edit Design)) { make_change(edit @current) }

pub fn set_route(route: Route) { change(it => it.route = route) }
