// Sets a design out as steps.
import ../geometry/polygon
import ../geometry/vector { Segment, Vector }
import ./course { Course, walking_line }
import ./design { Design, widest_spread }
import ./fan
import ./spacing { Micrometers }

pub data Step {
  // The lowest step is number 1.
  key number: Int,

  // The rise up to it, and the height of its top above the lower floor.
  rise: Int,
  level: Int,

  // Where its front edge crosses the walking line, and how far it is from there to the next one.
  station: F64,
  going: Micrometers,

  // Its own front edge and the next step's, from left to right.
  front: Segment,
  back: Segment,

  // The part that's seen from above, and can be trodden on.
  outline: List<Vector>,
}

// The last rise is to the upper floor, so there's one more rise than there are steps. Only this
// file can make or change a Stair, so its claims hold of each one that's drawn or offered.
pub type Stair {
  pub readonly design: Design,
  pub readonly course: Course,
  pub readonly rises: List<Int>,
  pub readonly steps: List<Step>,
  pub readonly spread: Int,
}
  claim @rises.size == @design.rise_count and @steps.size == @design.rise_count - 1
  claim @rises.sum() == @design.house.floor_height
  claim every one in @rises {
    every other in @rises { one - other <= 1 }
  }
  claim every i, step in @steps {
    step.number == i + 1 and step.rise == @rises[i] and step.level == @rises[..i + 1].sum()
  }
  // Each going is an equal share of the walking line, rounded down to a micrometer.
  claim every step in @steps { step.going == @course.micrometers() / @steps.size }
  // Each step begins as many goings from the line's top end as there are steps still to climb.
  claim every i, step in @steps {
    identical(step.station, F64(@course.micrometers() - (@steps.size - i) * step.going) / 1000.0)
  }
  // One step ends where the next begins.
  claim every i in 1..@steps.size { identical(@steps[i - 1].back, @steps[i].front) }
  // Nobody meets a rise of nothing, or a step with no depth to stand on.
  claim every rise in @rises { 0 < rise <= @design.house.floor_height }
  claim every step in @steps { step.going >= 10_000 }

pub fn set_out(design: Design) -> Stair {
  claim result.design == design

  // The goings use up the line that the design describes, to a thirtieth of a millimeter.
  claim (F64(result.steps.size * result.steps[0].going) / 1000.0 - walking_line(design)).abs()
    <= 0.03

  course = Course(design)
  rises = spacing.rises(design.house.floor_height, design.rise_count)
  levels = spacing.levels(rises)
  marks = spacing.stations(course.micrometers(), design.rise_count - 1)
  stations = marks.map(mark => F64(mark) / 1000.0)
  spread = design.spread else least_spread(course, stations, design.limits.inner_end)
  edges = fan.front_edges(course, stations, spread)
  steps = List.filled_by(design.rise_count - 1, i => Step {
    number: i + 1,
    rise: rises[i],
    level: levels[i],
    station: stations[i],
    going: marks[i + 1] - marks[i],
    front: edges[i].line,
    back: edges[i + 1].line,
    outline: fan.outline(course, edges[i], edges[i + 1]),
  })

  proof little_is_left(
    steps.size * steps[0].going,
    course.micrometers(),
    course.length,
    walking_line(design),
  )
  Stair { design, course, rises, steps, spread }
}

// Adds up what's lost in measuring the line, rounding it and dividing it.
proof fn little_is_left(used: Int, rounded: Int, measured: F64, line: F64) {
  require 300.0 <= measured <= 33_000.0, (measured - line).abs() <= 0.0001
  require 0.0 <= line <= 34_000.0
  require 299_999 <= rounded <= 33_000_001, (F64(rounded) / 1000.0 - measured).abs() <= 0.001
  require rounded - 28 <= used <= rounded
  claim (F64(used) / 1000.0 - line).abs() <= 0.03
}

// Square steps are the easiest to make, so this tapers no more of them than the limit calls for.
// If no spread meets the limit, it gives the one that comes closest.
fn least_spread(course: Course, stations: [F64], limit: Int) -> Int {
  var best = 0, best_width = -1
  for spread in 0..=widest_spread {
    edges = fan.front_edges(course, stations, spread)
    widths = List.filled_by(edges.size - 1, i => narrowest(edges[i].line, edges[i + 1].line))
    width = widths.min() else panic("a stair has steps")
    if width >= limit { return spread }
    if width > best_width { (best, best_width) = (spread, width) }
  }

  best
}

fn narrowest(front: Segment, back: Segment) -> Int { polygon.round_down(front.gap_to(back)) }

// The depth where the step is narrowest. It's measured straight across, and not along the string,
// since a slanting end is longer than the foothold that it gives.
pub fn Step.inner_end(self) -> Int { narrowest(@front, @back) }

pub fn Step.is_tapered(self) -> Bool {
  (@front.offset_of(@back.from) - @front.offset_of(@back.to)).abs() >= 0.5 or @outline.size > 4
}

// The station that's this fraction of the way from its front edge to its back.
pub fn Step.station_at(self, fraction: F64) -> F64 { @station + F64(@going) / 1000.0 * fraction }

// The depth of each step along the walking line, in millimeters.
pub fn Stair.going(self) -> F64 { F64(@steps[0].going) / 1000.0 }

// Whether one step is long enough to take in a whole turn.
pub fn Stair.has_long_steps(self) -> Bool { @going() > @course.arc() }

// Whether a wider spread would taper more steps, and deepen the narrowest. Auto has tried them all.
pub fn Stair.can_fan_more(self) -> Bool {
  chosen = @design.spread else return false
  for spread in chosen + 1..=widest_spread {
    wider = set_out(Design { ..@design, spread })
    is_deeper = wider.narrowest_step().inner_end() > @narrowest_step().inner_end()
    if is_deeper and wider.tapered_count() > @tapered_count() { return true }
  }

  false
}

fn Stair.tapered_count(self) -> Int { @steps.count(step => step.is_tapered()) }

pub fn Stair.lowest_rise(self) -> Int { @rises.min() else panic("a stair has rises") }
pub fn Stair.highest_rise(self) -> Int { @rises.max() else panic("a stair has rises") }
fn Stair.mean_rise(self) -> F64 { F64(@rises.sum()) / F64(@rises.size) }

// Two rises and a going, which on an easy stair come to an ordinary pace of 600 to 650 mm.
pub fn Stair.pace(self) -> Int { polygon.round(2.0 * @mean_rise() + @going()) }

pub fn Stair.pitch_degrees(self) -> F64 { @mean_rise().atan2(@going()).to_degrees() }

pub fn Stair.narrowest_step(self) -> read Step {
  claim every step in @steps { result.inner_end() <= step.inner_end() }

  @steps.min_by(step => step.inner_end()) else panic("a stair has steps")
}
