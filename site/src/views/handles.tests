import test_tabs { BrowserTab, css, open_blank_tab, open_tab }
import ./helpers { flights, verdict }

with test_tabs

// Where a point of the first room is drawn. That's 3600 × 2900, in the middle of a sheet of
// 560 × 470, and fills 386 of its height.
fn on_sheet(x: F64, y: F64) -> (F64, F64) {
  scale = 386.0 / 2900.0
  (280.0 + (x - 1800.0) * scale, 235.0 + (y - 1450.0) * scale)
}

fn plan() -> Text { css("#plan .drawing") }

fn point_at(tab: BrowserTab, x: F64, y: F64) {
  (left, top) = on_sheet(x, y)
  tab.point_at(plan(), left, top)
}

// Pulls the top flight, by one of its steps, to the far side of the opening.
fn pull_top_flight(tab: BrowserTab) {
  point_at(tab, 2300.0, 200.0)
  tab.pointer_down()
  point_at(tab, 2350.0, 900.0)
}

test "a flight is dragged by its steps, and is checked on the way" {
  tab = open_tab("/")
  pull_top_flight(tab)
  expect flights(tab) == ["450", "1850"]
  expect verdict(tab).has("The going of 211.9 is under your limit of 240.")

  tab.pointer_up()
  point_at(tab, 2300.0, 400.0)
  expect flights(tab) == ["450", "1850"]
  expect tab.texts(css("#step-14 header p")) == ["850 × 212 × 40"]
}

test "a flight that's dragged 40 from the wall clings to it by its string" {
  tab = open_tab("/")
  tab.click("Stair")
  tab.click("Strings")
  point_at(tab, 2300.0, 200.0)
  tab.pointer_down()
  point_at(tab, 2300.0, 240.0)
  tab.pointer_up()
  expect tab.value("Along that edge") == "50" and flights(tab) == ["1100", "1850"]
}

test "a turn that's dragged into the wall has its steps named" {
  tab = open_tab("/")
  point_at(tab, 0.0, 0.0)
  tab.pointer_down()
  point_at(tab, -200.0, 0.0)
  tab.pointer_up()
  expect verdict(tab).has("Steps 1, 2, 3, 4, 5 and 6 are in the wall.")
}

test "Escape puts a drag back, and the rest of it does nothing" {
  tab = open_tab("/")
  pull_top_flight(tab)
  tab.press("escape")
  point_at(tab, 2300.0, 700.0)
  tab.pointer_up()
  expect flights(tab) == ["1150", "1850"]
}

test "a touch that the browser cancels is put back" {
  tab = open_blank_tab()
  tab.add_touch_screen()
  tab.visit("/")
  (start, end) = (on_sheet(425.0, 2050.0), on_sheet(425.0, 1600.0))
  tab.finger_down(plan(), start.0, start.1)
  tab.finger_move(plan(), end.0, end.1)
  expect flights(tab) == ["700", "1850"]
  tab.cancel_touch()
  expect flights(tab) == ["1150", "1850"]
}

test "the arrow keys move a handle by a centimeter, or with Shift a millimeter" {
  tab = open_tab("/")
  tab.press_in("Move the foot", "down")
  tab.press_in("Move turn 1", "shift+right")
  expect flights(tab) == ["1160", "1849"]
  tab.press_in("Move flight 2", "down")
  expect flights(tab) == ["1150", "1849"]
}

test "a whole drag is one step to undo" {
  tab = open_tab("/")
  pull_top_flight(tab)
  point_at(tab, 2300.0, 500.0)
  tab.pointer_up()
  expect flights(tab) == ["850", "1850"]
  tab.click("Undo")
  expect flights(tab) == ["1150", "1850"] and tab.is_disabled("Undo")
}

test "another tab can take away the flight that's being dragged" {
  (other, tab) = (open_tab("/"), open_tab("/"))
  other.click("Stair")
  pull_top_flight(tab)
  other.click("Remove turn 1")
  point_at(tab, 2300.0, 500.0)
  tab.pointer_up()
  expect flights(tab) == ["3668"]
}
