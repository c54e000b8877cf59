// The design that's on the bench, and all that follows from it.
import ./rules/checks
import ./rules/design { Design }
import ./rules/route { Route }
import ./rules/stair { set_out }

pub var current = Design {}
pub live layout = set_out(@current)
pub live report = checks.inspect(@layout)

pub fn change(make_change: fn(edit Design)) { make_change(edit @current) }

pub fn set_route(route: Route) { change(it => it.route = route) }
