import test_tabs { css, open_tab }
import ./helpers { drawn }

with test_tabs

test "the plan numbers the steps, and dimensions the flights" {
  tab = open_tab("/")
  expect tab.texts(css("#plan .bead")) == List.filled_by(14, i => "{i + 1}")
  expect tab.count(css("#plan .tapered")) == 9
  expect tab.texts(css("#plan .dimension")) == ["1150", "1850"]

  // The flights come to 3000, and the quarter circle of radius 425 to 668.
  expect tab.texts(css("#plan .legend li"))
    == ["Room 3600 × 2900", "Opening 2700 × 1550", "Walking line 3668"]
}

test "the strings are drawn beside the steps, which stay where they were" {
  tab = open_tab("/")
  first_step = drawn(tab, "#plan [data-step='1']")
  expect tab.count(css("#plan .string")) == 0
  tab.click("Stair")
  tab.click("Strings")
  expect tab.count(css("#plan .string")) == 4
  expect drawn(tab, "#plan [data-step='1']") == first_step

  // The room's 3600 fill 476 of the sheet.
  box = polygon.bounds(drawn(tab, "#plan [data-string='Right 1']"))
  expect (box.extent() * 3600.0 / 476.0 - Vector(50.0, 1150.0)).length() < 0.2
  expect box.low.x == first_step[1].x
}
