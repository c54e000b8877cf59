import test_tabs { css }
import ../rules/samples
import ./helpers { open_with }

with test_tabs

test "every step has a sheet, and a square one is dimensioned with its nosing" {
  tab = open_with(samples.straight())
  expect tab.texts(css(".sheets h3")) == List.filled_by(12, i => "Step {i + 1}")
  expect tab.texts(css("#step-1 header p")) == ["800 × 280 × 40"]
  expect tab.texts(css("#step-1 .sides text")) == ["800", "280", "800", "280"]
  expect tab.texts(css(".sheets .going")) == List.filled(12, "250.0")
  expect tab.texts(css("#step-3 .badge")) == ["short of headroom"]
  expect tab.count(css(".sheets .badge")) == 2
}

test "a kite's sheet has its sides, its angles and its board" {
  var design = samples.three_winders()
  design.timber.nosing = 0
  tab = open_with(design)
  expect tab.texts(css("#step-2 .dimension")) == ["board 1230", "board 520"]
  expect tab.texts(css("#step-2 .sides text")) == ["1039", "1039", "380", "380"]
  expect tab.texts(css("#step-2 .letter")) == ["A", "B", "C", "D"]
  expect tab.texts(css("#step-2 td"))[10..15] == ["C", "329", "520", "120.0°", "380"]
  expect tab.texts(css("#step-2 .badge")) == ["too narrow"]
}

test "a template has one unit to the millimeter" {
  tab = open_with(samples.straight())
  tab.click("Full-size template of step 12")
  file = tab.downloads()[0]
  expect file.name == "step-12.svg"
  expect file.text().contains(`width="820mm" height="270mm" viewBox="-10 -10 820 270"`)
  expect file.text().contains(`d="M 0 250 L 800 250 L 800 0 L 0 0 Z" stroke="black"`)
}

test "the heavy line runs from corner A to corner B" {
  tab = open_with(samples.straight())
  outline = tab.attribute(css("#step-1 .tread"), "d") else panic("the tread is drawn")
  front = tab.attribute(css("#step-1 .front"), "d") else panic("its front edge is drawn")
  expect outline.starts_with(front)
}
