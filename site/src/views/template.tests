import test_tabs
import ../geometry/polygon
import ../rules/design { Design, House, Strings }
import ../rules/route { Route }
import ../rules/samples { Choices, is_at }
import ../rules/stair { set_out }
import ./helpers { drawn_in, open_with }

test "a winder's template is top side up, whichever way the stair turns" with test_tabs {
  // Its front edge is at the bottom. The wide end is on the left if the turn is to the right.
  var design = samples.three_winders()
  design.timber.nosing = 0
  design.route.turns[0] = each(:right, :left)
  wide_end = if design.route.turns[0] == :right { 0.0 } else { 900.0 }

  tab = open_with(design)
  tab.click("Full-size template of step 1")
  file = tab.downloads()[0].text()
  corners = drawn_in(file, "black")[0]
  expect corners.size == 3 and file.contains("<title>Step 1</title>")
  for (x, y) in [(0.0, 520.0), (900.0, 520.0), (wide_end, 520.0 - 519.6)] {
    expect corners.any(corner => is_at(corner, x, y))
  }
}

test "every template has its tread and its board, at full size" (choices: Choices) {
  for tread in treads.treads_of(set_out(choices.without_strings())) {
    (file, length, width) =
      (Template.of_tread(tread).svg(), tread.shape.board.length + 20, tread.shape.board.width + 20)
    expect file.contains("width=\"{length}mm\" height=\"{width}mm\"")
    expect file.contains("viewBox=\"-10 -10 {length} {width}\"") and not file.contains("transform")
    expect drawn_in(file, "silver")[0] == tread.shape.board.bounds().corners()

    drawn = drawn_in(file, "black")[0]
    expect drawn.size == tread.shape.corners.size
    for i, corner in drawn { expect (corner - tread.shape.corners[i]).length() < 0.01 }
  }
}

test "a template can be laid on its step in the plan, without turning it over" (choices: Choices) {
  var design = choices.without_strings()
  design.timber.nosing = 0
  stair = set_out(design)
  for i, tread in treads.treads_of(stair) {
    (on_plan, drawn) =
      (polygon.tidy(stair.steps[i].outline), drawn_in(Template.of_tread(tread).svg(), "black")[0])
    expect drawn.size == on_plan.size

    // Each is seen from its first corner, looking toward the same far one.
    far = on_plan.find_where(corner => (corner - on_plan[0]).length() > 270.0)
      else panic("a step is at least 550 wide")
    for k, corner in drawn {
      seen = (corner - drawn[0]).seen_along((drawn[far] - drawn[0]).unit())
      planned = (on_plan[k] - on_plan[0]).seen_along((on_plan[far] - on_plan[0]).unit())
      expect (seen - planned).length() < 0.02 + planned.length() / 10_000.0
    }
  }
}

test "a housed tread's drawing and template have its tongues" with test_tabs {
  tab = open_with(samples.straight_with_strings())
  expect tab.texts(test_tabs.css("#step-1 .sides text")) == ["940", "280", "940", "280"]
  tab.click("Full-size template of step 1")
  expect tab.downloads()[0].text().contains(`d="M 0 280 L 940 280 L 940 0 L 0 0 Z" stroke="black"`)
}

test "a string's template has a red line at each of its mitres" with test_tabs {
  tab = open_with(Design {
    house: House {
      floor_height: 2950,
      floor_thickness: 280,
      room_x: 3400,
      room_y: 1800,
      opening_x: 2400,
      opening_y: 1800,
    },
    route: Route(:right, 50, [850, 100, 1550], [:right, :right]),
    width: 800,
    rise_count: 16,
    strings: Strings { is_on: true },
  })

  tab.click("Full-size template of Left 2")
  tab.click("Full-size template of Left 1")
  (between_turns, lowest) = (tab.downloads()[0].text(), tab.downloads()[1].text())
  expect tab.downloads()[0].name == "string-left-2.svg"
  expect between_turns.contains(`width="2044mm" height="359mm"`)
  expect between_turns.contains(`d="M 46.8 318.61 L 159.8 18.22 Z" stroke="red"`)
  expect between_turns.contains(`d="M 1863.1 318.61 L 1977.08 15.63 Z" stroke="red"`)
  for (file, housings, mitres) in [(between_turns, 4, 2), (lowest, 5, 1)] {
    expect drawn_in(file, "blue").size == housings and drawn_in(file, "red").size == mitres
  }
}
