import ./design { FloorHeight, House, Limits, Strings, Timber }
import ./samples

fn best(design: Design) -> Proposal { propose(design)[0] }

test "a long opening gets a straight stair with an easy pace" {
  var design = samples.straight()
  (design.house.room_x, design.house.opening_left, design.house.opening_x) = (7000, 1500, 4200)
  found = best(design)
  expect found.report.fits() and found.stair.design.route.turns.is_empty()
  expect 628 <= found.stair.pace() <= 632
}

test "a square well gets a half turn" {
  house = House { room_x: 3200, room_y: 2000, opening_x: 2200, opening_y: 2000 }
  found = best(Design { house })
  route = found.stair.design.route
  expect found.report.fits() and route.turns.size == 2 and route.has_inner_edge()
  expect found.stair.design.house == house and found.stair.design.width == 850
}

test "limits that nothing can meet still get the nearest stairs" {
  var design = Design {}
  (design.limits.rise, design.limits.going) = (0, 3000)
  found = propose(design)
  expect found.size == 7 and not found.any(proposal => proposal.report.fits())
}

test "the search changes only the route, the rises and the fanning, and hides no fault" {
  design = samples.lifelike(each(0..8))
  found = propose(design)
  expect Set.of(found.map(proposal => proposal.stair.design.route.turns)).size == 7
  for proposal in found {
    offered = proposal.stair.design
    expect offered
      == Design { ..design, route: offered.route, rise_count: offered.rise_count, spread: none }
    expect offered.route.arrival == design.route.arrival
    expect proposal.report == checks.inspect(set_out(offered))
  }

  // The dialog counts on those that fit coming first.
  fit_count = found.count(proposal => proposal.report.fits())
  expect found[..fit_count].all(proposal => proposal.report.fits())
}

test "the search copes with the smallest and largest houses, and limits" {
  (span, floor_height, limit) = (each(500, 10_000), each(1000, 5000), each(0, 3000))
  house = House { floor_height, room_x: span, room_y: span, opening_x: span, opening_y: span }
  expect propose(Design { house, limits: Limits { rise: limit, going: 0 } }).size == 7
}

test "a half turn that fits isn't answered with no fit" {
  design = Design {
    house: House {
      floor_height: 2865,
      floor_thickness: 170,
      room_x: 2582,
      room_y: 2052,
      opening_x: 1782,
      opening_y: 2052,
      opening_left: 678,
    },
    route: Route(:left, 1076, [1166, 100, 806], [:right, :right]),
    width: 976,
    limits: Limits { inner_end: 60, going: 250, rise: 200, floor_at_foot: 300 },
  }

  expect checks.inspect(set_out(design)).fits()
  expect best(design).report.fits()
}

test "if the builder's own stair fits, the search finds that its shape fits" {
  var design = samples.lifelike(each(0..8))

  // Limits that the stair only just meets leave the search little to find.
  stair = set_out(design)
  report = checks.inspect(stair)
  design.limits = Limits {
    headroom: (report.lowest()?.headroom else 2000).clamp(0, 3000),
    inner_end: stair.narrowest_step().inner_end(),
    going: polygon.round_down(stair.going()),
    rise: stair.highest_rise(),
    floor_at_foot: report.floor_at_foot,
  }

  shapes_that_fit = propose(design)
    .filter(proposal => proposal.report.fits())
    .map(proposal => proposal.stair.design.route.turns)
  expect shapes_that_fit.has(design.route.turns) or not checks.inspect(set_out(design)).fits()
}

test "the search leaves just enough room for strings, against the walls and in a well" {
  thickness = each(35, 50, 80)
  strings = Strings { is_on: true, thickness }
  quarter = best(Design { strings })
  route = quarter.stair.design.route
  expect quarter.report.fits() and quarter.stair.design.strings == strings
  expect route.offset == thickness and route.flights[route.turns.size] == 2700 - 850 - thickness

  // This is as wide as two flights, their outer strings and the narrowest well that takes two more.
  across = 2 * 850 + 2 * thickness + max(100, 2 * thickness)
  house = House { room_x: 3400, room_y: across, opening_x: 2400, opening_y: across }
  half = best(Design { house, strings, limits: Limits { inner_end: 90 } })
  expect half.report.fits() and half.stair.design.route.is_half_turn()
}

test "a straight stair is found in an opening that's just wide enough for its strings" {
  var moved = samples.straight_with_strings()
  moved.route.offset = 0
  expect best(moved).report.fits() and best(moved).stair.design.route.offset == 50
}

test "with the thickest strings, even the smallest house gets a stair of every shape" {
  house = House { room_x: 500, room_y: 500, opening_x: 500, opening_y: 500 }
  expect propose(Design { house, strings: Strings { is_on: true, thickness: 80 } }).size == 7
}

test "strings that are cut at the ceiling get a stair that fills the opening's width" {
  var design = samples.cut_below(samples.straight_with_strings(), 100)
  (design.house.floor_thickness, design.house.opening_y) = (100, 900)
  found = best(design)
  expect found.report.fits() and found.stair.design.route.offset == 0
  expect found.stair.design.strings == design.strings

  design.strings.below_floor = 99
  expect not best(design).report.fits()
}

test "strings that are cut at the ceiling get a half turn that fills the opening" {
  house = House {
    floor_thickness: 100,
    room_x: 3400,
    room_y: 2000,
    opening_x: 2200,
    opening_y: 1800,
    opening_left: 100,
    opening_top: 100,
  }

  design = Design { house, strings: Strings { is_on: true }, limits: Limits { inner_end: 70 } }
  found = best(samples.cut_below(design, 100))
  expect found.report.fits() and found.stair.design.route.is_half_turn()
  expect not best(design).report.fits()
}

test "a straight stair that only just meets the limits is found, however steep it is" (
  floor_height: FloorHeight,
  rise_count: RiseCount,
) {
  (flight, rise) = (180 * (rise_count - 1), floor_height.ceil_div(rise_count))
  var design = Design {
    house: House {
      floor_height,
      room_x: flight + 600,
      room_y: 800,
      opening_x: flight + 600,
      opening_y: 700,
      opening_top: 50,
    },
    route: Route(:right, 0, [flight], []),
    width: 700,
    rise_count,
    timber: Timber { thickness: 15 },
    limits: Limits { going: 180, rise, floor_at_foot: 600 },
  }

  // Strings have to pass under the upper floor, which is as thick as the last rise has room for.
  if each(false, true) and rise >= 50 {
    depth = min(300, rise - 21)
    design.house.floor_thickness = depth
    design.strings = Strings { is_on: true, margin: 20, is_head_cut: true, below_floor: depth }
  }

  expect checks.inspect(set_out(design)).fits()

  // With another route to start from, the search isn't given the answer.
  found = best_of(candidates(Design { ..design, route: Design {}.route }, []))
  expect found is some(proposal) and proposal.report.fits()
}
