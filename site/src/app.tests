import test_tabs { css, open_tab }
import ./rules/design { Design }
import ./rules/route { Route }
import ./views/helpers { open_with }

with test_tabs

test "a printout has the drawings and the verdict, and none of the controls" {
  tab = open_tab("/")
  expect tab.is_visible("Floor to floor") and tab.is_visible("Move the foot")
  tab.resize(720, 1000)
  tab.set_printing(true)
  expect not tab.is_visible("Floor to floor") and not tab.is_visible("Move the foot")
  expect tab.is_visible("It fits.") and tab.is_visible("Step 14")
  expect not tab.overflows_horizontally(css("#list .compact"))
}

test "a phone shows the plan first, and cuts nothing off" {
  tab = open_tab("/")
  tab.resize(375, 700)
  expect tab.bounding_box(css("#plan")).y < 150.0
  expect not tab.overflows_horizontally(css("html"))
  expect not tab.overflows_horizontally(css("#list .compact"))
}

test "the oddest stairs are still drawn" {
  route = each(Route(:top, 0, [0], []), Route(:left, -10_000, [0, 0, 0], [:left, :left]))
  rise_count = each(3, 30)
  tab = open_with(Design { route, rise_count, width: 1500, inset: 200 })
  expect tab.count(css(".sheets .tread")) == rise_count - 1
  expect tab.count(css("[data-step]")) == 3 * (rise_count - 1)
  expect tab.count(css("[d*=NaN], [transform*=NaN]")) == 0
}

test "nothing that's clicked or typed at random breaks the page" {
  set_time_limit(120s)
  open_tab("/").run_random_steps(60)
}
