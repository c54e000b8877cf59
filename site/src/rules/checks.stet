// Holds a stair up against the builder's limits.
import ../geometry/polygon
import ./clashes { Clash, clash_of }
import ./design { Limits }
import ./faces { Name }
import ./headroom
import ./stair { Stair, Step }
import ./strings

// What's measured on a step, in millimeters. Each figure is rounded toward the worse side.
pub data Reading {
  key number: Int,

  // It's none if there's only the opening overhead.
  headroom: Int?,

  inner_end: Int,
  past_wall: Size,
}

// What a single step can have wrong with it.
pub type Flaw = low | narrow | in_wall

pub type Fault =
  | steps(flaw: Flaw, numbers: List<Int>)
  | strings(clash: Clash, names: List<Name>)
  | well_too_narrow
  | rise_too_high
  | treads_too_thick
  | going_too_short
  | foot_too_near_wall
  | opening_outside_room

pub data Report { readings: List<Reading>, floor_at_foot: Int, faults: List<Fault> }

pub fn inspect(stair: Stair) -> Report {
  spec limits = stair.design.limits
  claim result.readings.size == stair.steps.size
  claim every i, reading in result.readings { reading.number == stair.steps[i].number }

  // Each reading has its own step's figures.
  claim every i, step in stair.steps {
    result.readings[i].headroom == headroom.pinch(stair, step)?.headroom
      and result.readings[i].inner_end == polygon.round_down(step.front.gap_to(step.back))
  }

  // A step that has ceiling over a corner is given no more headroom than there is over its tread,
  // and no less than over the next. Any other is open, unless it's the first.
  claim every i, step in stair.steps {
    if headroom.is_open(stair.design.house, step) {
      i == 0 or result.readings[i].headroom is none
    } else {
      over_tread = stair.design.house.floor_height - stair.design.house.floor_thickness - step.level
      result.readings[i].headroom is some(height)
        and over_tread - stair.rises[i + 1] <= height <= over_tread
    }
  }

  // No step that's short of headroom, or too narrow, goes unnamed.
  claim every reading in result.readings {
    if reading.headroom is some(height) and height < limits.headroom {
      is_named(result.faults, :low, reading.number)
    }
  }

  claim every reading in result.readings {
    if reading.inner_end < limits.inner_end { is_named(result.faults, :narrow, reading.number) }
  }

  // A step is only named for a flaw that it has.
  claim every fault in result.faults {
    if fault is :steps(flaw, numbers) {
      every number in numbers {
        any reading in result.readings { reading.number == number and reading.has(flaw, limits) }
      }
    }
  }

  // A stair that's said to fit has no rise, going, headroom or inner end past the builder's limits.
  claim if result.fits() {
    (every rise in stair.rises { rise <= limits.rise })
      and (every step in stair.steps { step.going >= limits.going * 1000 })
      and every reading in result.readings {
        (reading.headroom else limits.headroom) >= limits.headroom
          and reading.inner_end >= limits.inner_end
      }
  }

  // The treads are found too thick just when they're thicker than some rise.
  claim result.faults.has(:treads_too_thick)
    == any rise in stair.rises { stair.design.timber.thickness > rise }

  // In a stair that's said to fit, no tread reaches into the floor, or the tread below it.
  claim if result.fits() {
    every i, step in stair.steps {
      step.level - stair.design.timber.thickness
        >= if i == 0 { 0 } else { stair.steps[i - 1].level }
    }
  }

  // No string that there's no room for goes unnamed.
  claim every string in strings.develop(stair) {
    if clash_of(stair.design, string) is some(clash) {
      is_string_named(result.faults, clash, string.face.name)
    }
  }

  // A stair that's said to fit has no string in a wall or the upper floor, or squeezed in its well.
  claim if result.fits() {
    not clashes.is_well_too_narrow(stair.design) and every string in strings.develop(stair) {
      clash_of(stair.design, string) is none
        and not clashes.is_outside_room(stair.design, string.face)
    }
  }

  readings = stair.steps.map(step => measure(stair, step))
  floor_at_foot = floor_in_front(stair)
  faults = step_faults(readings, stair.design.limits)
    + string_faults(stair)
    + stair_faults(stair, floor_at_foot)
  Report { readings, floor_at_foot, faults }
}

spec fn is_named(faults: [Fault], flaw: Flaw, number: Int) -> Bool {
  any fault in faults {
    fault is :steps(named, numbers) and named == flaw and numbers.has(number)
  }
}

spec fn is_string_named(faults: [Fault], clash: Clash, name: Name) -> Bool {
  any fault in faults {
    fault is :strings(named, names) and named == clash and names.has(name)
  }
}

fn measure(stair: Stair, step: Step) -> Reading {
  room = stair.design.house.room()
  furthest =
    step.outline.map(corner => room.overshoot(corner)).max() else panic("a step has corners")
  Reading {
    number: step.number,
    headroom: headroom.pinch(stair, step)?.headroom,
    inner_end: step.inner_end(),
    past_wall: max(0, polygon.round_up(furthest)),
  }
}

// The distance from the first step to the wall that it faces.
fn floor_in_front(stair: Stair) -> Int {
  (room, first) = (stair.design.house.room(), stair.course.flights[0])
  max(0, polygon.round_down(first.start.dot(first.ahead) - room.start_along(first.ahead)))
}

pub fn Reading.has(self, flaw: Flaw, limits: Limits) -> Bool {
  // A step that just meets a limit is within it.
  claim if flaw == :low and (@headroom else limits.headroom) >= limits.headroom { not result }
  claim if flaw == :narrow and @inner_end >= limits.inner_end { not result }

  match flaw {
    :low => @headroom is some(height) and height < limits.headroom
    :narrow => @inner_end < limits.inner_end
    :in_wall => @past_wall > 0
  }
}

// Its claims keep the proof of `inspect` short.
fn step_faults(readings: [Reading], limits: Limits) -> List<Fault> {
  claim every reading in readings {
    if reading.has(:low, limits) { is_named(result, :low, reading.number) }
  }

  claim every reading in readings {
    if reading.has(:narrow, limits) { is_named(result, :narrow, reading.number) }
  }

  claim every fault in result {
    fault is :steps(flaw, numbers) and every number in numbers {
      any reading in readings { reading.number == number and reading.has(flaw, limits) }
    }
  }

  var faults = List<Fault>()
  for flaw in Flaw.all {
    numbers = readings.filter(reading => reading.has(flaw, limits)).map(reading => reading.number)
    if not numbers.is_empty() { faults.push(:steps(flaw, numbers)) }
  }

  faults
}

fn string_faults(stair: Stair) -> List<Fault> {
  claim every string in strings.develop(stair) {
    if clash_of(stair.design, string) is some(clash) {
      is_string_named(result, clash, string.face.name)
    }
  }

  claim result.has(:well_too_narrow) == clashes.is_well_too_narrow(stair.design)
  claim every fault in result { fault is :strings(_, _) | :well_too_narrow }

  developed = strings.develop(stair)
  var faults = List<Fault>()
  for clash in Clash.all {
    clashing = developed.filter(string => clash_of(stair.design, string) == clash)
    names = clashing.map(string => string.face.name)
    if not names.is_empty() { faults.push(:strings(clash, names)) }

    // Without this step, the proof takes a long search.
    prove every string in developed {
      if clash_of(stair.design, string) == clash {
        is_string_named(faults, clash, string.face.name)
      }
    }
  }

  if clashes.is_well_too_narrow(stair.design) { faults.push(:well_too_narrow) }
  faults
}

fn stair_faults(stair: Stair, floor_at_foot: Int) -> List<Fault> {
  (house, limits) = (stair.design.house, stair.design.limits)
  var faults = List<Fault>()
  if stair.highest_rise() > limits.rise { faults.push(:rise_too_high) }
  if stair.design.timber.thickness > stair.lowest_rise() { faults.push(:treads_too_thick) }
  if stair.steps[0].going < limits.going * 1000 { faults.push(:going_too_short) }
  if floor_at_foot < limits.floor_at_foot { faults.push(:foot_too_near_wall) }
  if house.room().overshoot(house.opening().high) > 0.0 { faults.push(:opening_outside_room) }
  faults
}

pub fn Report.fits(self) -> Bool { @faults.is_empty() }

pub fn Report.names(self, flaw: Flaw, number: Int) -> Bool {
  claim result == is_named(@faults, flaw, number)

  @faults.any(fault => fault is :steps(named, numbers) and named == flaw and numbers.has(number))
}

pub fn Report.names_any(self, flaw: Flaw) -> Bool {
  @faults.any(fault => fault is :steps(named, _) and named == flaw)
}

pub fn Report.names_step(self, number: Int) -> Bool { Flaw.all.any(flaw => @names(flaw, number)) }

pub fn Report.clash(self, string: Name) -> Clash? {
  for fault in @faults {
    if fault is :strings(clash, names) and names.has(string) { return clash }
  }

  none
}

// The step that has the least headroom, if any of them is under the ceiling.
pub fn Report.lowest(self) -> Reading? {
  claim if result is some(lowest) { @readings.has(lowest) and lowest.headroom is not none }
  claim every reading in @readings {
    if reading.headroom is some(height) { result?.headroom is some(least) and least <= height }
  }

  @readings
    .filter(reading => reading.headroom is not none)
    .min_by(reading => reading.headroom else 0)
}
