import test_tabs { css, open_tab }
import ../rules/design { Design, House }
import ../rules/route { Route }
import ../rules/samples
import ./helpers { enter, open_with, verdict }

with test_tabs

test "the first stair's figures are those worked out by hand" {
  tab = open_tab("/")
  expect verdict(tab) == ["It fits."]

  // The going is 3667.6 / 14, and the mean rise is 2783 / 15.
  amounts = tab.texts(css(".amount"))
  expect amounts[..2] == ["185–186", "261.9"] and amounts[4..] == ["633", "35.3°"]
  expect tab.texts(css(".figures .note"))[..4]
    == ["7 × 185 + 8 × 186 = 2783", "on all 14 steps", "at step 2", "at step 6"]
}

test "a shorter opening names each step that's left short of headroom" {
  tab = open_tab("/")
  enter(tab, "Top to bottom", 1345)
  tab.click("Stair")
  tab.type("Extra steps fanned on each side of a turn", "0")

  // The edge is 655 from the foot, half way over step 3. The pitch line there is at 556 + 93.1.
  expect tab.texts(css(".faulty .amount"))[0] == "{2543 - 650}"
  expect verdict(tab) == [
    "Steps 2 and 3 are short of 2000 headroom.",
    "Steps 5, 6 and 7 are narrower than 100 at the inner end.",
  ]
  expect tab.count(css("#plan .tread.faulty")) == 5
}

test "the stair is checked against the builder's own limits" {
  tab = open_tab("/")
  tab.click("Limits")
  enter(tab, "Headroom", 2100)
  enter(tab, "Going on the walking line", 262)
  enter(tab, "Floor in front of step 1", 901)
  enter(tab, "Rise", 185)
  expect verdict(tab) == [
    "Step 2 is short of 2100 headroom.",
    "A rise of 186 is over your limit of 185.",
    "The going of 261.9 is under your limit of 262.",
    "The floor in front of step 1 is 900 deep, and you want 901.",
  ]
  expect tab.texts(css(".faulty dt")) == ["15 rises", "Going", "Least headroom"]
}

test "asking for deeper inner ends fans more steps" {
  tab = open_tab("/")
  tab.click("Limits")
  enter(tab, "Depth at the inner end", 120)
  expect verdict(tab) == ["It fits."] and tab.count(css("#plan .tapered")) == 11
}

test "a stair that's all under the opening has no least headroom" {
  tab = open_tab("/")
  enter(tab, "Top to bottom", 2500)
  expect tab.texts(css(".amount"))[2] == "Open"
}

test "a straight stair's figures are round numbers" {
  tab = open_with(samples.straight())
  expect tab.texts(css(".amount")) == ["200", "250.0", "1720", "250", "650", "38.7°"]
}

test "a straight stair's strings just fit the opening, and a millimeter over, one is named" {
  tab = open_with(samples.straight_with_strings())
  expect verdict(tab) == ["It fits."]
  tab.click("Stair")
  enter(tab, "Along that edge", 49)
  expect verdict(tab) == ["Left 1 strikes the upper floor."]
  expect tab.attribute(css("#plan .string.faulty"), "data-string") == "Left 1"
  tab.click("Strings")
  expect verdict(tab) == ["It fits."]
}

test "the first stair's figures stay as they were with strings, but two of those are in the wall" {
  tab = open_tab("/")
  before = tab.texts(css(".amount"))
  tab.click("Stair")
  tab.click("Strings")
  expect verdict(tab) == ["Left 1 and Left 2 are in the wall."]
  expect tab.texts(css(".amount")) == before and before[1..4] == ["261.9", "2029", "110"]

  for (field, length) in [("Along that edge", 50), ("Flight 1", 1100), ("Flight 2", 1800)] {
    enter(tab, field, length)
  }

  expect verdict(tab) == ["It fits."] and tab.texts(css(".amount"))[1] == "254.8"
}

test "a well of 100 takes two strings of 50, and not of 51" {
  route = Route(:right, 0, [850, 100, 1600], [:right, :right])
  tab = open_with(Design { ..samples.quarter_turn_with_strings(), route })
  expect not verdict(tab).any(it => it.contains("well"))
  tab.click("Stair")
  enter(tab, "String thickness", 51)
  expect verdict(tab).has("The well of 100 is too narrow for two strings of 51.")
}

test "treads that are thicker than the lowest rise don't fit, with strings or without" {
  var design = samples.quarter_turn_with_strings()
  design.house = House { floor_height: 1000, floor_thickness: 100, opening_y: 2900 }
  (design.rise_count, design.timber.thickness, design.strings.is_on) = (12, 100, each(false, true))
  tab = open_with(design)
  expect tab.texts(css(".amount"))[0] == "83–84"
  expect verdict(tab) == ["Treads of 100 are thicker than a rise of 83."]
  enter(tab, "Thickness", 84)
  expect verdict(tab) == ["Treads of 84 are thicker than a rise of 83."]
  enter(tab, "Thickness", 83)
  expect verdict(tab) == ["It fits."]
}

test "an opening may touch the far wall, and a millimeter past it, takes the top step along" {
  tab = open_tab("/")
  enter(tab, "From the left wall", 900)
  expect verdict(tab) == ["It fits."]
  enter(tab, "From the left wall", 901)
  expect tab.texts(css(".verdict p")) == [
    "Step 14 is in the wall. Move the stair back into the room.",
    "The opening reaches past the room's walls. Check their measurements.",
  ]
}
