import test_tabs { css, open_tab }
import ../rules/samples
import ./helpers { enter, open_with, verdict }

with test_tabs

test "the first stair's figures are those worked out by hand" {
  tab = open_tab("/")
  expect verdict(tab) == ["It fits."]

  // The going is 3667.6 / 14, and the mean rise is 2783 / 15.
  amounts = tab.texts(css(".amount"))
  expect amounts[..2] == ["185–186", "261.9"] and amounts[4..] == ["633", "35.3°"]
  expect tab.texts(css(".figures .note"))[..4]
    == ["7 × 185 + 8 × 186 = 2783", "on all 14 steps", "at step 2", "at step 6"]
}

test "a shorter opening names each step that's left short of headroom" {
  tab = open_tab("/")
  enter(tab, "Top to bottom", 1345)
  tab.click("Stair")
  tab.type("Extra steps fanned on each side of a turn", "0")

  // The edge is 655 from the foot, half way over step 3. The pitch line there is at 556 + 93.1.
  expect tab.texts(css(".faulty .amount"))[0] == "{2543 - 650}"
  expect verdict(tab) == [
    "Steps 2 and 3 are short of 2000 headroom.",
    "Steps 5, 6 and 7 are narrower than 100 at the inner end.",
  ]
  expect tab.count(css("#plan .tread.faulty")) == 5
}

test "the stair is checked against the builder's own limits" {
  tab = open_tab("/")
  tab.click("Limits")
  enter(tab, "Headroom", 2100)
  enter(tab, "Going on the walking line", 262)
  enter(tab, "Floor in front of step 1", 901)
  enter(tab, "Rise", 185)
  expect verdict(tab) == [
    "Step 2 is short of 2100 headroom.",
    "A rise of 186 is over your limit of 185.",
    "The going of 261.9 is under your limit of 262.",
    "The floor in front of step 1 is 900 deep, and you want 901.",
  ]
  expect tab.texts(css(".faulty dt")) == ["15 rises", "Going", "Least headroom"]
}

test "asking for deeper inner ends fans more steps" {
  tab = open_tab("/")
  tab.click("Limits")
  enter(tab, "Depth at the inner end", 120)
  expect verdict(tab) == ["It fits."] and tab.count(css("#plan .tapered")) == 11
}

test "a stair that's all under the opening has no least headroom" {
  tab = open_tab("/")
  enter(tab, "Top to bottom", 2500)
  expect tab.texts(css(".amount"))[2] == "Open"
}

test "a straight stair's figures are round numbers" {
  tab = open_with(samples.straight())
  expect tab.texts(css(".amount")) == ["200", "250.0", "1720", "250", "650", "38.7°"]
}
