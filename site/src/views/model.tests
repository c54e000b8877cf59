import test_tabs { css, open_tab }
import ../rules/samples
import ../rules/stair { set_out }
import ./helpers { drawn, open_with, points_of }

test "from the front, the room is as on the plan, and from behind it's the other way round" {
  stair = set_out(samples.straight())

  // The middle of the room is at (2250, 1000).
  expect samples.is_at(
    Camera(stair, 0.0).project(Vector(2350.0, 2000.0), 1000),
    100.0,
    423.0 - 906.0,
  )
  expect samples.is_at(Camera(stair, 180.0).project(Vector(2350.0, 2000.0), 0), -100.0, -423.0)
}

test "the slider turns the model" with test_tabs {
  tab = open_tab("/")
  first_step = "#model [data-step='1']"
  before = drawn(tab, first_step)
  tab.type("Walk round it", "120")
  expect drawn(tab, first_step) != before and tab.count(css("#model .tread")) == 14
}

test "the near string is drawn over the steps, and the far one behind them" {
  stair = set_out(samples.straight_with_strings())
  (degrees, near) = each((0.0, "Right 1"), (180.0, "Left 1"))
  camera = Camera(stair, degrees)
  for string in strings.develop(stair) {
    slices = stair.steps.filter_map(step => camera.slice(stair, string, step))
    expect slices.size == 13
    expect slices.all(slice => slice.is_in_front == (slice.string.text() == near))

    // From the side, the slices add up to the whole string, whose heights are shortened.
    seen = slices.sum(slice => polygon.area(points_of(slice.side))) / camera.frame.scale
      / camera.frame.scale
    expect (seen / polygon.area(string.outline(50))).is_near(height_scale, 0.001)
  }
}

test "every string is in the room, and one that's named is marked" with test_tabs {
  var design = samples.quarter_turn_with_strings()
  design.route.offset = 49
  tab = open_with(design)
  expect tab.is_visible("Without its rail.")
  for (name, is_named) in [
    ("Left 1", true), ("Right 1", false), ("Left 2", true), ("Right 2", false),
  ] {
    expect tab.count(css("#model [data-string='{name}']")) >= 6
    expect (tab.count(css("#model .faulty[data-string='{name}']")) > 0) == is_named
  }
}

test "a string that's cut is cut in the room" {
  stair = set_out(samples.cut_below(samples.straight_with_strings(), 100))
  (camera, string) = (Camera(stair, 0.0), strings.develop(stair)[0])
  slice = camera.slice(stair, string, stair.steps[12]) else panic("it reaches the top step")
  side = points_of(slice.side)
  highest = side.filter(point => point.y < polygon.bounds(side).low.y + 0.01)
  expect highest.size == 2
  for i, along in [3250.0, 3061.0] {
    seen = camera.frame.place(camera.project(string.face.at(along), 2700))
    expect samples.is_at(highest[i], seen.x, seen.y)
  }
}
