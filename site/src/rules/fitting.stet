// Looks for stairs that suit a house. The search only proposes, and each stair that it offers has
// been through the same checks as one that's dragged into place.
import ../geometry/polygon { Bounds }
import ./checks { Report }
import ./clashes
import ./course { Course, Flight }
import ./design { Design, RiseCount, fewest_rises, most_rises }
import ./route { Hand, Route }
import ./stair { Stair, set_out }

pub data Proposal { stair: Stair, report: Report }

const easy_pace = 630
const gentlest_rise = 170

// Flights with room for about two steps, and for about one, for a turn to fan into.
const short_flights = [600, 250]

const shapes: List<List<Hand>> = [
  [],
  [:left],
  [:right],
  [:left, :left],
  [:right, :right],
  [:left, :right],
  [:right, :left],
]

// The best stair that was found of each shape, best first. Each keeps the design's width, and
// arrives at the same edge of the opening.
pub fn propose(design: Design) -> List<Proposal> {
  shapes.filter_map(turns => best_of(candidates(design, turns))).sorted_by(rank)
}

fn best_of(designs: [Design]) -> Proposal? {
  var best: Proposal? = none, best_rank = (Int.max_value(), 0)
  for design in designs {
    stair = set_out(design)
    proposal = Proposal { report: checks.inspect(stair), stair }
    new_rank = rank(proposal)
    if new_rank < best_rank { (best, best_rank) = (some(proposal), new_rank) }
  }

  best
}

fn candidates(design: Design, turns: [Hand]) -> List<Design> {
  var found = List<Design>()
  for route in placings(design, turns) {
    length = polygon.round_down(Course(Design { ..design, route }).length)
    for (rise_count, going) in slopes(design) {
      lowest = route.flights[0] + going * (rise_count - 1) - length
      found.push(Design { ..design, route: route.with_flight(0, lowest), rise_count, spread: none })
    }
  }

  // The builder may have found a fit in a place that the search doesn't try.
  if turns == design.route.turns and checks.inspect(set_out(design)).fits() { found.push(design) }
  found
}

// Numbers of rises to try, from the fewest that the builder's limit allows. Each has goings from a
// long one, which gives a tight turn deeper inner ends, down to the shortest that's allowed.
fn slopes(design: Design) -> List<(RiseCount, Int)> {
  (height, limits) = (design.house.floor_height, design.limits)
  fewest = height.ceil_div(max(1, limits.rise)).clamp(fewest_rises, most_rises)
  var found = List<(RiseCount, Int)>()
  for count in fewest..=max(fewest, height / gentlest_rise) {
    easiest = max(limits.going, easy_pace - 2 * height / count)
    for going in Set.of([easiest + 20, easiest, (easiest + limits.going) / 2, Int(limits.going)]) {
      found.push((count, going))
    }
  }

  found
}

// Places for the turns, chosen from the top down. The lowest flight is left at its shortest.
fn placings(design: Design, turns: [Hand]) -> List<Route> {
  edge = design.route.arrival
  spare = polygon.round(design.house.opening().extent().dot(edge.along())) - design.width
  var routes = List<Route>()
  for offset in Set.of(gaps_at_opening(design).flat_map(gap => [gap, spare - gap])) {
    routes.push(Route(edge, offset, List.filled(turns.size + 1, 0), turns))
  }

  for index in reverse 1..=turns.size {
    routes = routes.flat_map(route => stretches(Design { ..design, route }, index))
  }

  routes
}

// What to leave between the treads and the opening's edge. Strings that are cut off at the ceiling
// or below it need nothing, but that takes a last rise with room for the floor and the margin.
fn gaps_at_opening(design: Design) -> List<Int> {
  house = design.house
  may_pass_under = design.wanted_cut() is some(height)
    and height <= house.ceiling()
    and house.floor_thickness + design.strings.margin <= design.limits.rise
  if may_pass_under { [design.string_room(), 0] } else { [design.string_room()] }
}

// Lengths to try for a flight that's above a turn. The likeliest put that turn against the
// opening's edge or the wall. The rest only sample the way from there down to nothing, since the
// room may want the turn higher up the stair. No rule picks them, and each one more slows the
// search. If two stairs rank the same, the earlier is offered.
fn stretches(design: Design, index: Int) -> List<Route> {
  (flight, opening) = (Course(design).flights[index], design.house.opening())
  with_string = design.width + design.string_room()
  to_edges = gaps_at_opening(design).map(gap => length_to(opening, flight, design.width + gap))
  to_wall = length_to(design.house.room(), flight, with_string)
  part_way = length_to(opening, flight, with_string) * 2 / 3
  var routes = List<Route>()
  for length in Set.of(to_edges + [to_wall, part_way] + short_flights + [0]) {
    if length > to_wall { continue }
    routes.push(design.route.with_flight(index, max(length, shortest_with_strings(design, index))))
  }

  routes
}

// The inner string below the top turn has to stand in the opening. Any lower flight that's
// stretched is between two turns, and so may be a well.
fn shortest_with_strings(design: Design, index: Int) -> Int {
  is_top_flight = index == design.route.turns.size
  if is_top_flight { design.string_room() } else { clashes.well_for_strings(design) }
}

fn length_to(box: Bounds, flight: Flight, width: Int) -> Int {
  gap = flight.start.dot(flight.ahead) - box.start_along(flight.ahead)
  max(0, polygon.round(flight.length + gap) - width)
}

// Lower is better. Keeping to the limits comes first, and then being easy to climb.
fn rank(proposal: Proposal) -> (Int, Int) {
  stair = proposal.stair
  effort =
    (stair.pace() - easy_pace).abs() + stair.highest_rise() - stair.narrowest_step().inner_end() / 4
  (shortfall(stair, proposal.report), effort)
}

// Roughly how many millimeters are missing, in all. It's 0 only for a stair that fits.
fn shortfall(stair: Stair, report: Report) -> Int {
  claim if not report.fits() { result > 0 }

  limits = stair.design.limits
  var total = report.faults.size + max(0, limits.floor_at_foot - report.floor_at_foot)
  for reading in report.readings {
    total += reading.past_wall + max(0, limits.inner_end - reading.inner_end)
    if reading.headroom is some(height) { total += max(0, limits.headroom - height) }
  }

  for fault in report.faults {
    if fault is :strings(_, names) { total += names.size * stair.design.strings.thickness }
  }

  total
}
