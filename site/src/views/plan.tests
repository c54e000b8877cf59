import test_tabs { css, open_tab }

with test_tabs

test "the plan numbers the steps, and dimensions the flights" {
  tab = open_tab("/")
  expect tab.texts(css("#plan .bead")) == List.filled_by(14, i => "{i + 1}")
  expect tab.count(css("#plan .tapered")) == 9
  expect tab.texts(css("#plan .dimension")) == ["1150", "1850"]

  // The flights come to 3000, and the quarter circle of radius 425 to 668.
  expect tab.texts(css("#plan .legend li"))
    == ["Room 3600 × 2900", "Opening 2700 × 1550", "Walking line 3668"]
}
