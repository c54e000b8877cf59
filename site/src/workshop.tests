import json
import test_tabs { css, open_tab }
import ./views/helpers { enter, flights }

with test_tabs

test "the design outlasts a reload" {
  tab = open_tab("/")
  enter(tab, "Floor to floor", 2650)
  tab.press_in("Move the foot", "down")
  tab.reload()
  expect tab.value("Floor to floor") == "2650" and flights(tab) == ["1160", "1850"]
}

test "changes are undone and redone one at a time, and a move that does nothing isn't one" {
  tab = open_tab("/")
  enter(tab, "Floor to floor", 2650)
  tab.press_in("Move the foot", "down")
  tab.press_in("Move the foot", "left")
  tab.press("ctrl+z")
  expect tab.value("Floor to floor") == "2650" and flights(tab) == ["1150", "1850"]
  tab.click("Undo")
  expect tab.value("Floor to floor") == "2783" and tab.is_disabled("Undo")
  tab.click("Redo")
  tab.press("ctrl+shift+z")
  expect flights(tab) == ["1160", "1850"] and tab.is_disabled("Redo")
}

test "two tabs work on one design, and neither can undo the other's change" {
  (one, other) = (open_tab("/"), open_tab("/"))
  enter(one, "Floor to floor", 2650)
  enter(other, "Left to right", 2800)
  expect one.value("Left to right") == "2800" and other.value("Floor to floor") == "2650"
  expect one.is_disabled("Undo")
}

test "the page still works when the browser has no room to save" {
  tab = open_tab("/")
  tab.set_storage_full(true)
  tab.press_in("Move the foot", "down")
  expect flights(tab) == ["1160", "1850"]
}

test "a design that the browser kept before there were strings has them off" {
  var earlier = json.decode<json.Tree>(json.encode(Design { width: 800 }))
  _ = earlier.remove("strings")
  tab = open_tab("/")
  tab.store(:local, "design", earlier.json())
  tab.reload()
  tab.click("Stair")
  expect tab.value("Width") == "800" and not tab.is_checked("Strings")
  expect tab.count(css(".alert")) == 0
}

test "a saved stair that can't be read isn't passed off as the sample" {
  tab = open_tab("/")
  expect tab.count(css(".alert")) == 0
  tab.store(:local, "design", `{"width": 5}`)
  tab.reload()
  expect tab.is_visible("Your saved stair couldn't be read, so this is the sample one.")
}
