import test_tabs { css, open_tab }
import ../rules/design { Design, House, Limits, Strings }
import ./helpers { enter, flights, open_with, verdict }

with test_tabs

test "a stair that no longer fits is replaced by one that does, until that's undone" {
  tab = open_tab("/")
  enter(tab, "Left to right", 3000)
  enter(tab, "Top to bottom", 1200)
  expect verdict(tab) != ["It fits."]

  tab.click("Find a fit")
  expect tab.is_visible("Found 1 shape that fits")
  expect tab.texts(css(".choice strong"))[0] == "Quarter turn right"
  tab.click(css(".choice:first-child"))
  expect verdict(tab) == ["It fits."] and flights(tab)[1] == "{3000 - 850}"
  expect tab.count(css(".choice")) == 0

  tab.click("Undo")
  expect flights(tab) == ["1150", "1850"]
}

test "a hatch that's too small says so, and closing the dialog changes nothing" {
  tab = open_tab("/")
  enter(tab, "Top to bottom", 600)
  tab.click("Find a fit")
  expect tab.is_visible("No fit found, but these come closest")
  expect tab.count(css(".choice")) == 3 and tab.count(css(".choice .badge")) == 0
  tab.click("Close")
  expect flights(tab) == ["1150", "1850"]
}

test "the first stair's strings are in the wall, and the search offers one where they aren't" {
  tab = open_tab("/")
  tab.click("Stair")
  tab.click("Strings")
  tab.click("Find a fit")
  expect tab.count(css(".choice:first-child .string")) >= 4
  tab.click(css(".choice:first-child"))
  expect verdict(tab) == ["It fits."] and tab.is_checked("Strings")
}

test "a loft gets a stair that's as steep as the builder allows, and no steeper" {
  house = House {
    floor_height: 2700,
    floor_thickness: 200,
    room_x: 3400,
    room_y: 700,
    opening_x: 1800,
    opening_y: 700,
    opening_left: 650,
  }

  limits = Limits { headroom: 1900, inner_end: 50, going: 180, rise: 250, floor_at_foot: 600 }
  tab = open_with(Design { house, limits, width: 700 })
  tab.click("Find a fit")
  expect tab.is_visible("Found 1 shape that fits")
  expect tab.texts(css(".choice strong"))[0] == "Straight"
  expect tab.texts(css(".choice .note"))[0] == "11 rises of 245–246, going 180.0"
  tab.click(css(".choice:first-child"))
  expect verdict(tab) == ["It fits."] and flights(tab) == ["1800"]

  tab.click("Limits")
  enter(tab, "Rise", 245)
  tab.click("Find a fit")
  expect tab.is_visible("No fit found, but these come closest")
}

test "the easier stair still comes first when a steeper one is allowed" {
  tab = open_with(Design { limits: Limits { rise: 250 } })
  tab.click("Find a fit")
  expect tab.texts(css(".choice strong"))[0] == "Quarter turn right"
  expect tab.texts(css(".choice .note"))[0].starts_with("15 rises of 185–186")
  expect tab.texts(css(".choice:first-child .badge")) == ["Fits"]
}

test "a wide opening in the middle of a room is offered every shape that turns" {
  house = House {
    room_x: 5000,
    room_y: 5000,
    opening_x: 3000,
    opening_y: 3000,
    opening_left: 1000,
    opening_top: 1000,
  }

  tab = open_with(Design { house, strings: Strings { is_on: true } })
  tab.click("Find a fit")
  expect tab.is_visible("Found 6 shapes that fit")
  expect tab.texts(css(".choice strong")) == [
    "Quarter turn left",
    "Quarter turn right",
    "Half turn left",
    "Half turn right",
    "Turn left, then right",
    "Turn right, then left",
  ]
  expect tab.texts(css(".choice .note")) == List.filled(6, "16 rises of 173–174, going 283.0")
}
