import test_tabs { css, open_tab }
import ./helpers { enter, flights, verdict }

with test_tabs

test "a stair that no longer fits is replaced by one that does, until that's undone" {
  tab = open_tab("/")
  enter(tab, "Left to right", 3000)
  enter(tab, "Top to bottom", 1200)
  expect verdict(tab) != ["It fits."]

  tab.click("Find a fit")
  expect tab.is_visible("Found 1 shape that fits")
  expect tab.texts(css(".choice strong"))[0] == "Quarter turn right"
  tab.click(css(".choice:first-child"))
  expect verdict(tab) == ["It fits."] and flights(tab)[1] == "{3000 - 850}"
  expect tab.count(css(".choice")) == 0

  tab.click("Undo")
  expect flights(tab) == ["1150", "1850"]
}

test "a hatch that's too small says so, and closing the dialog changes nothing" {
  tab = open_tab("/")
  enter(tab, "Top to bottom", 600)
  tab.click("Find a fit")
  expect tab.is_visible("No fit found, but these come closest")
  expect tab.count(css(".choice")) == 3 and tab.count(css(".choice .badge")) == 0
  tab.click("Close")
  expect flights(tab) == ["1150", "1850"]
}

test "the first stair's strings are in the wall, and the search offers one where they aren't" {
  tab = open_tab("/")
  tab.click("Stair")
  tab.click("Strings")
  tab.click("Find a fit")
  expect tab.count(css(".choice:first-child .string")) >= 4
  tab.click(css(".choice:first-child"))
  expect verdict(tab) == ["It fits."] and tab.is_checked("Strings")
}
