import test_tabs { css, open_tab }
import ./geometry/polygon
import ./rules/design { Design, House, Strings }
import ./rules/route { Route }
import ./rules/samples
import ./rules/stair { set_out }
import ./rules/survey
import ./views/helpers { enter, flights, open_with, verdict }

with test_tabs

test "the example in README.md runs as it's shown" {
  set_time_limit(120s)
  tab = open_tab("/")
  enter(tab, "Floor to floor", 2850)
  enter(tab, "Left to right", 2800)
  enter(tab, "Top to bottom", 1400)
  expect verdict(tab) == ["Step 3 is short of 2000 headroom."]

  quarter_turn = css(".choice", showing: "Quarter turn right")
  tab.click("Find a fit")
  expect tab.is_visible("Found 1 shape that fits")
  expect tab.has_text(quarter_turn, "15 rises of 190, going 250.0")
  tab.click(quarter_turn)
  expect flights(tab) == ["883", "1950"] and verdict(tab) == ["It fits."]

  tab.click("Stair")
  tab.click("Strings")
  expect verdict(tab) == ["Left 1 and Left 2 are in the wall."]

  tab.click("Find a fit")
  tab.click(quarter_turn)
  expect flights(tab) == ["933", "1900"] and verdict(tab) == ["It fits."]
  expect tab.texts(css(".amount"))[2..4] == ["2076", "105"]

  expect tab.texts(css(".total")) == ["18 boards, 8.85 m², 0.397 m³"]
  boards = tab.texts(css("#list td > span")).chunks(6).map(row => "{row[0]}: {row[5]}")
  expect boards.has("6: 1337 × 444") and boards.has("Left 2: 3449 × 477 × 50")

  tab.click("Full-size template of step 6")
  file = tab.downloads()[0]
  expect file.name == "step-6.svg" and file.text().contains(`width="1357mm" height="464mm"`)
}

test "a printout has the drawings and the verdict, and none of the controls" {
  tab = open_tab("/")
  expect tab.is_visible("Floor to floor") and tab.is_visible("Move the foot")
  tab.resize(720, 1000)
  tab.set_printing(true)
  expect not tab.is_visible("Floor to floor") and not tab.is_visible("Move the foot")
  expect tab.is_visible("It fits.") and tab.is_visible("Step 14")
  expect not tab.overflows_horizontally(css("#list .compact"))
}

test "a phone's cutting list has room for the strings" {
  tab = open_with(samples.quarter_turn_with_strings())
  tab.resize(375, 700)
  expect not tab.overflows_horizontally(css("#list .compact"))
}

test "a phone shows the plan first, and cuts nothing off" {
  tab = open_tab("/")
  tab.resize(375, 700)
  expect tab.bounding_box(css("#plan")).y < 150.0
  expect not tab.overflows_horizontally(css("html"))
  expect not tab.overflows_horizontally(css("#list .compact"))
}

test "the oddest stairs are still drawn" {
  route = each(Route(:top, 0, [0], []), Route(:left, -10_000, [0, 0, 0], [:left, :left]))
  rise_count = each(3, 30)
  tab = open_with(Design { route, rise_count, width: 1500, inset: 200 })
  expect tab.count(css(".sheets .tread")) == rise_count - 1
  expect tab.count(css("[data-step]")) == 3 * (rise_count - 1)
  expect tab.count(css("[d*=NaN], [transform*=NaN]")) == 0
}

test "the oddest stairs' strings are still drawn" {
  set_time_limit(120s)
  (route, string_count) = each(
    (Route(:top, 0, [0], []), 2),
    (Route(:left, -10_000, [0, 0, 0], [:left, :left]), 4),
    (Route(:left, 0, [10_000, 10_000, 10_000], [:left, :right]), 6),
  )
  strings = Strings { is_on: true, thickness: 80, housing_depth: 25, margin: 100 }
  tab = open_with(Design { route, rise_count: each(3, 30), width: 1500, inset: 200, strings })
  expect tab.count(css("#strings .sawn")) == string_count
  expect tab.count(css("#plan .string")) == string_count and tab.count(css("#model .slice")) > 0
  expect tab.count(css("[d*=NaN], [transform*=NaN], [d*=inf]")) == 0
}

test "a winding stair's figures and flaws are the surveyed ones, wherever they're shown" {
  // A half turn to the left, whose lower winders are crossed by the opening's edge.
  house = House { room_x: 3400, room_y: 1900, opening_x: 2200, opening_y: 1250, opening_top: 650 }
  design = Design { house, route: Route(:right, 400, [800, 200, 1350], [:left, :left]), spread: 1 }
  (tab, stair) = (open_with(design), set_out(design))
  cells = tab.texts(css("#list td > span"))

  for i, step in stair.steps {
    inner_end = polygon.round_down(survey.inner_end(step))
    clear = survey.headroom(stair, step).map(height => polygon.round_down(height))
    shown = clear.map(height => "{height}") else "open"
    expect cells[6 * i..6 * i + 5]
      == ["{i + 1}", "{step.rise}", "{step.level}", "{inner_end}", shown]

    var badges = List<Text>()
    if clear is some(height) and height < 2000 { badges.push("short of headroom") }
    if inner_end < 100 { badges.push("too narrow") }
    expect tab.texts(css("#step-{i + 1} .badge")) == badges

    // It's marked on the plan, in the side view and in the room.
    expect tab.count(css(".faulty[data-step='{i + 1}']")) == if badges.is_empty() { 0 } else { 3 }
  }

  expect verdict(tab) == [
    "Steps 2, 3, 4, 5 and 6 are short of 2000 headroom.",
    "Steps 4, 5, 6, 7, 8 and 9 are narrower than 100 at the inner end.",
  ]
  expect tab.count(css("#list .fault")) == 5 + 6

  lowest = stair.steps.filter_map(step => survey.headroom(stair, step)).sorted()[0]
  narrowest = stair.steps.map(survey.inner_end).sorted()[0]
  expect tab.texts(css(".faulty .amount"))
    == ["{polygon.round_down(lowest)}", "{polygon.round_down(narrowest)}"]
}

test "nothing that's clicked or typed at random breaks the page" {
  set_time_limit(120s)
  open_tab("/").run_random_steps(60)
}
