import ./design { Design }
import ./samples
import ./stair { set_out }

fn faults(design: Design) -> List<Fault> { inspect(set_out(design)).faults }

fn at_its_limits() -> Design {
  limits = Limits { headroom: 1720, inner_end: 250, going: 250, rise: 200, floor_at_foot: 500 }
  Design { ..samples.straight(), limits }
}

expect faults(at_its_limits()).is_empty()
expect inspect(set_out(at_its_limits())).lowest()?.number == 3

test "a millimeter past each limit is a fault" {
  limits = Limits { headroom: 1721, inner_end: 251, going: 251, rise: 199, floor_at_foot: 501 }
  expect faults(Design { ..samples.straight(), limits }) == [
    :steps(:low, [3]),
    :steps(:narrow, List.filled_by(12, i => i + 1)),
    :rise_too_high,
    :going_too_short,
    :foot_too_near_wall,
  ]
}

test "one rise that's over the limit is enough" {
  var design = at_its_limits()
  (design.house.floor_height, design.limits.headroom) = (2601, 0)
  expect faults(design) == [:rise_too_high]
}

test "steps that go through a wall are named" {
  var design = at_its_limits()
  design.house.opening_left = 349
  expect faults(design) == [:steps(:in_wall, [1, 2]), :foot_too_near_wall]
  expect inspect(set_out(design)).readings[..3].map(reading => reading.past_wall) == [251, 1, 0]
}

test "an opening that's outside the room was measured wrongly" {
  var design = at_its_limits()
  design.house.opening_y = 2001
  expect faults(design) == [:opening_outside_room]
}

expect faults(samples.three_winders()).has(:steps(:narrow, [1, 2, 3]))
