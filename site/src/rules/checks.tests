import ./design { Design }
import ./samples { Choices }
import ./stair { set_out }
import ./survey

fn faults(design: Design) -> List<Fault> { inspect(set_out(design)).faults }

fn at_its_limits() -> Design {
  limits = Limits { headroom: 1720, inner_end: 250, going: 250, rise: 200, floor_at_foot: 500 }
  Design { ..samples.straight(), limits }
}

expect faults(at_its_limits()).is_empty()
expect inspect(set_out(at_its_limits())).lowest()?.number == 3

test "a millimeter past each limit is a fault" {
  limits = Limits { headroom: 1721, inner_end: 251, going: 251, rise: 199, floor_at_foot: 501 }
  expect faults(Design { ..samples.straight(), limits }) == [
    :steps(:low, [3]),
    :steps(:narrow, List.filled_by(12, i => i + 1)),
    :rise_too_high,
    :going_too_short,
    :foot_too_near_wall,
  ]
}

test "one rise that's over the limit is enough" {
  var design = at_its_limits()
  (design.house.floor_height, design.limits.headroom) = (2601, 0)
  expect faults(design) == [:rise_too_high]
}

test "steps that go through a wall are named" {
  var design = at_its_limits()
  design.house.opening_left = 349
  expect faults(design) == [:steps(:in_wall, [1, 2]), :foot_too_near_wall]
  expect inspect(set_out(design)).readings[..3].map(reading => reading.past_wall) == [251, 1, 0]
}

test "an opening that's outside the room was measured wrongly" {
  var design = at_its_limits()
  design.house.opening_y = 2001
  expect faults(design) == [:opening_outside_room]
}

expect faults(samples.three_winders()).has(:steps(:narrow, [1, 2, 3]))

test "the steps that are named are those that a survey finds fault with" (choices: Choices) {
  design = choices.design()
  (stair, house, limits) = (set_out(design), design.house, design.limits)
  report = inspect(stair)
  for step in stair.steps {
    clear = survey.headroom(stair, step) else F64.infinity()
    expect_named(report, :low, step, F64(limits.headroom) - clear)
    expect_named(report, :narrow, step, F64(limits.inner_end) - survey.inner_end(step))

    depths = step.outline.map(
      corner => max(
        max(-corner.x, corner.x - F64(house.room_x)),
        max(-corner.y, corner.y - F64(house.room_y)),
      )
    )
    expect_named(report, :in_wall, step, depths.max() else panic("a step has corners"))
  }
}

// The page overlooks a hundredth of a millimeter, and right at that, either answer will do.
fn expect_named(report: Report, flaw: Flaw, step: Step, short_by: F64) {
  if short_by.is_near(0.01, 0.001) { return }
  expect report.names(flaw, step.number) == (short_by > 0.01)
}

test "the floor at the foot reaches from the walking line's start to a wall" (seed: Int) {
  design = samples.lifelike(seed)
  stair = set_out(design)
  beyond_foot = stair.course.length + F64(inspect(stair).floor_at_foot)
  expect design.house.room().overshoot(survey.walked_down(design, beyond_foot)).is_near(0.0, 0.01)
}
