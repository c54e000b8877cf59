import test_tabs { BrowserTab, css, open_tab }
import ./helpers { enter, flights }

with test_tabs

fn open(tab: BrowserTab, contents: [u8]) {
  tab.add_file("chosen.json", "application/json", contents)
  tab.type(css("input[type=file]"), "chosen.json")
}

test "the design outlasts a reload" {
  tab = open_tab("/")
  enter(tab, "Floor to floor", 2650)
  tab.press_in("Move the foot", "down")
  tab.reload()
  expect tab.value("Floor to floor") == "2650" and flights(tab) == ["1160", "1850"]
}

test "changes are undone and redone one at a time, and a move that does nothing isn't one" {
  tab = open_tab("/")
  enter(tab, "Floor to floor", 2650)
  tab.press_in("Move the foot", "down")
  tab.press_in("Move the foot", "left")
  tab.press("ctrl+z")
  expect tab.value("Floor to floor") == "2650" and flights(tab) == ["1150", "1850"]
  tab.click("Undo")
  expect tab.value("Floor to floor") == "2783" and tab.is_disabled("Undo")
  tab.click("Redo")
  tab.press("ctrl+shift+z")
  expect flights(tab) == ["1160", "1850"] and tab.is_disabled("Redo")
}

test "Ctrl+Z undoes an entry while the focus is still in the fields" {
  tab = open_tab("/")
  tab.type("Floor to floor", "2700")
  tab.press(each("enter", "tab"))
  tab.press("ctrl+z")
  expect tab.is_visible("7 × 185 + 8 × 186 = 2783") and tab.value("Floor to floor") == "2783"
}

test "Ctrl+Z takes back a refused entry, or half a number, before it undoes anything else" {
  tab = open_tab("/")
  tab.press_in("Move the foot", "down")
  tab.click("Stair")
  tab.focus("Walking line, from the inner edge")
  for key in ["9", "-"] {
    tab.press(key)
    tab.press("enter")
    expect tab.count(css("input:invalid")) == 1
    tab.press("ctrl+z")
    expect tab.count(css("input:invalid")) == 0 and flights(tab) == ["1160", "1850"]
  }

  tab.press("ctrl+z")
  expect flights(tab) == ["1150", "1850"]
  tab.press("ctrl+shift+z")
  expect flights(tab) == ["1160", "1850"]
}

test "two tabs work on one design, and neither can undo the other's change" {
  (one, other) = (open_tab("/"), open_tab("/"))
  enter(one, "Floor to floor", 2650)
  enter(other, "Left to right", 2800)
  expect one.value("Left to right") == "2800" and other.value("Floor to floor") == "2650"
  expect one.is_disabled("Undo")
}

test "the page still works when the browser has no room to save" {
  tab = open_tab("/")
  tab.set_storage_full(true)
  tab.press_in("Move the foot", "down")
  expect flights(tab) == ["1160", "1850"]
}

test "a saved file opens in another browser" {
  tab = open_tab("/")
  enter(tab, "Floor to floor", 2650)
  tab.click("Save")
  other = open_tab("/", browser: "phone")
  open(other, tab.downloads()[0].body)
  expect other.value("Floor to floor") == "2650"
  other.click("Undo")
  expect other.value("Floor to floor") == "2783"
}

test "a file that isn't a stair is refused, and the design stays" {
  tab = open_tab("/")
  enter(tab, "Floor to floor", 2650)
  open(
    tab,
    each(
      "a shopping list",
      `{"name": "another program's"}`,
      `{}`,
      `{"width": 900}`,
      `{"rise_count": 0}`,
      `{"route": {"arrival": "top", "offset": 0, "flights": [900], "turns": ["left"]}}`,
    ),
  )
  expect tab.is_visible("That file isn't a stair that this page saved.")
  expect tab.value("Floor to floor") == "2650"
}

test "a saved stair that can't be read isn't passed off as the sample" {
  tab = open_tab("/")
  expect tab.count(css(".alert")) == 0
  tab.store(:local, "design", `{"width": 5}`)
  tab.reload()
  expect tab.is_visible("Your saved stair couldn't be read, so this is the sample one.")
}
