import test_tabs { css, open_tab }
import ./views/helpers { enter, flights }

with test_tabs

test "Ctrl+Z undoes an entry while the focus is still in the fields" {
  tab = open_tab("/")
  tab.type("Floor to floor", "2700")
  tab.press(each("enter", "tab"))
  tab.press("ctrl+z")
  expect tab.is_visible("7 × 185 + 8 × 186 = 2783") and tab.value("Floor to floor") == "2783"
}

test "Ctrl+Z takes back a refused entry, or half a number, before it undoes anything else" {
  tab = open_tab("/")
  tab.press_in("Move the foot", "down")
  tab.click("Stair")
  tab.focus("Walking line, from the inner edge")
  for key in ["9", "-"] {
    tab.press(key)
    tab.press("enter")
    expect tab.count(css("input:invalid")) == 1
    tab.press("ctrl+z")
    expect tab.count(css("input:invalid")) == 0 and flights(tab) == ["1160", "1850"]
  }

  tab.press("ctrl+z")
  expect flights(tab) == ["1150", "1850"]
  tab.press("ctrl+shift+z")
  expect flights(tab) == ["1160", "1850"]
}
