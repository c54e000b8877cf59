import test_tabs { css, open_tab }
import ../rules/samples
import ../rules/stair { set_out }

test "from the front, the room is as on the plan, and from behind it's the other way round" {
  stair = set_out(samples.straight())

  // The middle of the room is at (2250, 1000).
  expect samples.is_at(
    Camera(stair, 0.0).project(Vector(2350.0, 2000.0), 1000),
    100.0,
    423.0 - 906.0,
  )
  expect samples.is_at(Camera(stair, 180.0).project(Vector(2350.0, 2000.0), 0), -100.0, -423.0)
}

test "the slider turns the model" with test_tabs {
  tab = open_tab("/")
  first_step = css("#model [data-step='1']")
  before = tab.attribute(first_step, "d")
  tab.type("Walk round it", "120")
  expect tab.attribute(first_step, "d") != before and tab.count(css("#model .tread")) == 14
}
