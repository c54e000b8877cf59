// The design that's on the bench, and all that follows from it.
import ./rules/checks
import ./rules/design { Design }
import ./rules/stair { set_out }

pub var current = Design {}
pub live layout = set_out(@current)
pub live report = checks.inspect(@layout)
