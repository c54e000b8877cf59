import test_tabs { css, open_tab, role }
import ../rules/design { Design }
import ./helpers { enter, flights, number_fields, open_with, verdict }

with test_tabs

test "the plan follows the measurements" {
  tab = open_tab("/")
  enter(tab, "Left wall to right", 4001)
  enter(tab, "Top wall to bottom", 3002)
  enter(tab, "Left to right", 2803)
  enter(tab, "Top to bottom", 1604)
  enter(tab, "Floor to floor", 2905)
  enter(tab, "Upper floor's thickness", 300)
  expect tab.is_visible("That puts the ceiling at 2605.")

  tab.click("Stair")
  enter(tab, "Number of rises", 17)
  enter(tab, "Walking line, from the inner edge", 300)
  expect tab.count(css("#plan .tread")) == 16
  expect tab.texts(css("#plan .legend li"))
    == ["Room 4001 × 3002", "Opening 2803 × 1604", "Walking line 3471"]
}

test "a measurement that's out of range, or blank, changes nothing" {
  tab = open_tab("/")
  tab.type("Floor to floor", each("278", "", "2783.5", "-2783"))
  tab.focus("Left to right")
  expect tab.is_visible("That puts the ceiling at 2543.")
  expect tab.value("Floor to floor") == "2783"
}

test "adding and removing turns keeps the length of the walking line" {
  tab = open_tab("/")
  tab.click("Stair")
  tab.click("Add a turn")
  expect flights(tab) == ["241", "241", "1850"] and tab.is_disabled("Add a turn")

  expect tab.is_visible("Walking line, from the inner edge")
  tab.type("Way of turn 1", "left")
  expect not tab.is_visible("Walking line, from the inner edge")

  tab.click("Remove turn 2")
  expect flights(tab) == ["241", "2759"]
  tab.click("Remove turn 1")
  expect flights(tab) == ["3668"] and tab.count(css("#plan .tapered")) == 0
}

test "a flight between two turns is never shorter than 100" {
  tab = open_tab("/")
  tab.click("Stair")
  tab.click("Add a turn")
  enter(tab, "Flight 2", 0)
  expect tab.value("Flight 2") == "100"
}

test "the builder can say how far the fan spreads" {
  tab = open_tab("/")
  tab.click("Stair")
  tab.type("Extra steps fanned on each side of a turn", "1")
  expect tab.count(css("#plan .tapered")) == 5
  tab.type("Extra steps fanned on each side of a turn", "Auto")
  expect tab.count(css("#plan .tapered")) == 9
}

test "a refused entry says what's allowed" {
  tab = open_tab("/")
  tab.type("Floor to floor", "278")
  tab.press("tab")
  expect tab.has_text(role(:alert), "1000")
}

test "a walking line that's refused says how far out it may be" {
  tab = open_tab("/")
  tab.click("Stair")
  enter(tab, "Walking line, from the inner edge", 550)
  expect tab.has_text(role(:alert), "500")
}

test "every number field takes the ends of its range, and names the end that's overstepped" {
  set_time_limit(120s)
  tab = open_tab("/")
  tab.click(each("House", "Stair", "Limits"))
  for label in number_fields(tab) {
    field = role(:field, label)
    for (attribute, step) in [("max", 1), ("min", -1)] {
      end = tab.attribute(field, attribute)?.to_int() else panic("{label} has no {attribute}")
      enter(tab, label, end)
      expect tab.count(css("input:invalid")) == 0
      enter(tab, label, end + step)
      expect tab.texts(role(:alert)).any(it => it.starts_with(label) and it.contains(" {end}."))
      tab.press("tab")
      expect tab.value(field) == "{end}"
    }
  }
}

test "the opening's place, the width and the arrival each move the stair" {
  tab = open_tab("/")
  enter(tab, "From the left wall", 300)
  enter(tab, "From the top wall", 250)
  expect verdict(tab) == ["The floor in front of step 1 is 650 deep, and you want 700."]

  tab.click("Stair")
  enter(tab, "Width", 900)
  enter(tab, "Along that edge", 20)
  expect verdict(tab).has("The floor in front of step 1 is 580 deep, and you want 700.")

  // The top flight now runs down the plan, and the lowest starts 1150 to the left of x = 1300.
  tab.type("At its edge on the", "bottom")
  enter(tab, "Along that edge", 1000)
  expect verdict(tab).has("The floor in front of step 1 is 150 deep, and you want 700.")
}

test "in any field, Ctrl+Z takes back the entry and no more, whether or not it was finished" {
  set_time_limit(120s)
  tab = open_with(Design { inset: 400 })
  tab.press_in("Move the foot", "down")
  tab.click(each("House", "Stair", "Limits"))
  (saved, fields) = (tab.stored(:local, "design"), number_fields(tab))
  expect fields.size >= 7

  for label in fields {
    field = role(:field, label)
    before = tab.value(field)
    next = "{(before.to_int() else panic("{label} has a number")) + 1}"

    // The arrow to the left finishes nothing, and the one that points up is an entry in itself.
    for (text, key) in [(next, "enter"), (next, "left"), (before, "up"), ("99999", "left")] {
      tab.type(field, text)
      tab.press(key)
      tab.press("ctrl+z")
      expect tab.stored(:local, "design") == saved
      expect tab.value(field) == before and tab.is_focused(field)
    }
  }
}

test "the strings are off at first, and are saved and undone like any measurement" {
  tab = open_tab("/")
  tab.click("Stair")
  sizes = ["String thickness", "Housing depth", "Margin"]
  expect not tab.is_checked("Strings") and sizes.map(size => tab.value(size)) == ["50", "20", "40"]

  tab.click("Strings")
  for (size, number) in [("String thickness", 60), ("Housing depth", 15), ("Margin", 45)] {
    enter(tab, size, number)
  }

  for _ in 0..4 { tab.click("Undo") }
  expect not tab.is_checked("Strings") and sizes.map(size => tab.value(size)) == ["50", "20", "40"]
  for _ in 0..4 { tab.click("Redo") }
  tab.reload()
  tab.click("Stair")
  expect tab.is_checked("Strings") and sizes.map(size => tab.value(size)) == ["60", "15", "45"]

  enter(tab, "Housing depth", 26)
  expect tab.has_text(role(:alert), "25")
}

test "the cut is off at first, is saved and undone, and keeps its size while it's off" {
  tab = open_tab("/")
  tab.click("Stair")
  (switch, size) = ("Cut the head level", "Below the upper floor")
  expect not tab.is_checked(switch) and tab.value(size) == "0"

  tab.click(switch)
  enter(tab, size, 100)
  tab.click("Undo")
  expect tab.is_checked(switch) and tab.value(size) == "0"
  tab.click("Redo")
  tab.click(switch)
  expect not tab.is_checked(switch) and tab.value(size) == "100"
  tab.click("Undo")
  tab.reload()
  tab.click("Stair")
  expect tab.is_checked(switch) and tab.value(size) == "100"

  enter(tab, size, 301)
  expect tab.has_text(role(:alert), "300")
}

test "arriving at another edge starts at its end, and one Undo goes back" {
  tab = open_tab("/")
  tab.click("Stair")
  enter(tab, "Along that edge", 50)
  tab.type("At its edge on the", "bottom")
  expect tab.value("Along that edge") == "0"
  tab.click("Undo")
  expect tab.value("Along that edge") == "50" and tab.value("At its edge on the") == "right"
}
