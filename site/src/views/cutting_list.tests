import test_tabs { BrowserTab, css, open_tab, role }
import ../rules/samples
import ./helpers { enter, open_with }

with test_tabs

fn row(tab: BrowserTab, number: Int) -> List<Text> {
  tab.texts(css("#list td > span"))[(number - 1) * 6..number * 6]
}

test "a straight stair's list is as worked out by hand" {
  tab = open_with(samples.straight())
  expect row(tab, 3) == ["3", "200", "600", "250", "1720", "800 × 280"]
  expect row(tab, 12) == ["12", "200", "2400", "250", "open", "800 × 250"]
  expect tab.texts(css("#list .fault")) == ["1800", "1720"]
  expect tab.is_visible("A last rise of 200 reaches the upper floor, at 2600.")

  // 11 × 0.224 + 0.2 is 2.664.
  expect tab.texts(css(".total")) == ["12 boards, 2.66 m², 0.107 m³"]
  enter(tab, "Nosing", 0)
  enter(tab, "Thickness", 50)
  expect tab.texts(css(".total")) == ["12 boards, 2.40 m², 0.120 m³"]
}

test "keeping the grain along the front takes other boards" {
  tab = open_tab("/")
  before = tab.texts(css(".total"))
  tab.click("Grain along the front edge")
  expect tab.texts(css(".total")) > before
}

test "the tallest stair has all its steps listed" {
  var design = samples.straight()
  design.rise_count = 30
  expect row(open_with(design), 29)[0] == "29"
}

test "the list downloads as a spreadsheet" {
  tab = open_with(samples.straight())
  tab.click("Download CSV")
  text = tab.downloads()[0].text()
  expect text.lines().size == 13
  expect text.lines()[0] == "step,rise,height,inner_end,headroom,board_length,board_width,thickness"
  expect text.lines()[3..5] == ["3,200,600,250,1720,800,280,40", "4,200,800,250,,800,280,40"]
}

test "strings follow the treads in the list, its totals and the spreadsheet" {
  tab = open_with(samples.straight_with_strings())
  expect row(tab, 12)[5] == "940 × 280" and row(tab, 13)[5] == "940 × 250"
  expect row(tab, 14) == ["Left 1", "", "", "", "", "4319 × 287 × 50"]
  expect row(tab, 15) == ["Right 1", "", "", "", "", "4319 × 287 × 50"]

  // The treads are 3.3934 m² at 40 thick, and the strings 2.4791 m² at 50.
  expect tab.texts(css(".total")) == ["15 boards, 5.87 m², 0.260 m³"]
  tab.click("Download CSV")
  expect tab.downloads()[0].text().lines()[13..]
    == ["13,200,2600,250,,940,250,40", "Left 1,,,,,4319,287,50", "Right 1,,,,,4319,287,50"]

  tab.click("Stair")
  enter(tab, "Along that edge", 49)
  expect tab.texts(css("#list .fault")) == ["Left 1"]
  tab.click("Strings")
  expect row(tab, 1)[5] == "900 × 280" and tab.texts(css(".total"))[0].starts_with("13 boards")
}

test "strings that are cut have their shorter boards in the list, its totals and the spreadsheet" {
  tab = open_with(samples.cut_below(samples.straight_with_strings(), 100))
  expect row(tab, 14)[5] == "4225 × 287 × 50" and row(tab, 15)[5] == "4225 × 287 × 50"

  // The treads are still 3.3934 m², and the strings 2.4252 m².
  expect tab.texts(css(".total")) == ["15 boards, 5.82 m², 0.257 m³"]
  tab.click("Download CSV")
  expect tab.downloads()[0].text().lines()[14..]
    == ["Left 1,,,,,4225,287,50", "Right 1,,,,,4225,287,50"]
}

test "the list and the sheets mark each flaw of a stair whose strings are too thick for its room" {
  var design = samples.quarter_turn_with_strings()
  (design.route.flights[1], design.strings.thickness) = (1900, 60)
  tab = open_with(design)
  expect tab.texts(css("#list .fault"))
    == ["1", "2", "1987", "3", "1801", "4", "1616", "5", "1430", "6", "1328", "Left 1", "Left 2"]
  expect tab.texts(css(".total")) == ["18 boards, 8.91 m², 0.440 m³"]
  expect tab.texts(css("#step-1 .badge")) == ["in the wall"]
  expect tab.texts(css("#step-2 .badge")) == ["short of headroom", "in the wall"]

  tab.click("Download CSV")
  saved = tab.downloads()[0].text().lines()
  expect saved[7] == "7,185,1298,138,,1174,389,40" and saved[17] == "Left 2,,,,,3386,456,60"
}

test "a thickness or a nosing that's too great is refused, with its name and its limit" {
  (label, limit, before) = each(("Thickness", 100, "40"), ("Nosing", 60, "30"))
  tab = open_tab("/")
  enter(tab, label, limit + 1)
  expect tab.texts(role(:alert)).any(it => it.starts_with(label) and it.contains(" {limit}."))
  tab.press("tab")
  expect tab.value(role(:field, label)) == before and tab.is_disabled("Undo")
}
