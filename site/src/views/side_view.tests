import test_tabs { css, open_tab }
import ../rules/samples
import ../rules/stair { set_out }
import ./helpers { attribute_of, enter, open_with }

test "the ceiling is one slab, which ends at the opening's edge" {
  spans = ceiling_spans(set_out(samples.straight()))
  expect spans.map(((from, to)) => (from.round(), to.round())) == [(-floor_shown, 600.0)]
}

test "the side view measures the tightest step, until another is picked" with test_tabs {
  tab = open_tab("/")
  enter(tab, "Top to bottom", 1345)
  tab.click("Stair")
  tab.type("Extra steps fanned on each side of a turn", "0")
  expect tab.texts(css("#side .dimension")) == ["2783", "1893"]
  expect tab.count(css(".headroom.faulty")) == 1

  // The pitch line leaves step 1 at the height of step 2, which is 371.
  tab.click(css("#side [data-step='1']"))
  expect tab.texts(css("#side .dimension")) == ["2783", "2172"]
  expect tab.has_text(css(".readout"), "Step 1 is 185 above the floor, and has 2172 of headroom")
  expect tab.count(css(".headroom.faulty")) == 0

  tab.click(css("#plan [data-step='14']"))
  expect tab.is_visible("Step 14 is 2597 above the floor, and is all under the opening.")
}

test "the picked step can be taken away" with test_tabs {
  tab = open_tab("/")
  tab.click(css("#side [data-step='14']"))
  tab.click("Stair")
  enter(tab, "Number of rises", 14)
  expect tab.has_text(css(".readout"), "Step 2 is 397 above the floor")
}

test "the buttons walk up and down the stair, as far as its ends" with test_tabs {
  tab = open_tab("/")
  tab.click("Go down a step")
  expect tab.has_text(css(".readout"), "Step 1 is") and tab.is_disabled("Go down a step")
  for _ in 0..13 { tab.click("Go up a step") }
  expect tab.attribute(css("#plan .selected"), "data-step") == "14"
    and tab.is_disabled("Go up a step")
}

test "steps and the ceiling are drawn at their own heights" with test_tabs {
  tab = open_with(samples.straight())
  frame = frame_for(set_out(samples.straight()))
  expect attribute_of(tab, "#side [data-step='3']", "d")
    == frame.shape(block(at(500.0, 0), at(750.0, 600)))
  expect attribute_of(tab, "#side .slab + .slab", "d")
    == frame.shape(block(at(3000.0, 2400), at(3520.0, 2600)))
}
