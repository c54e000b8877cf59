import random
import test_tabs { BrowserTab, css, open_blank_tab, open_tab }
import ./helpers { flights, verdict }

with test_tabs

// Where a point of the first room is drawn. That's 3600 × 2900, in the middle of a sheet of
// 560 × 470, and fills 386 of its height.
fn on_sheet(x: F64, y: F64) -> (F64, F64) {
  scale = 386.0 / 2900.0
  (280.0 + (x - 1800.0) * scale, 235.0 + (y - 1450.0) * scale)
}

fn plan() -> Text { css("#plan .drawing") }

fn point_at(tab: BrowserTab, x: F64, y: F64) {
  (left, top) = on_sheet(x, y)
  tab.point_at(plan(), left, top)
}

// Pulls the top flight, by one of its steps, to the far side of the opening.
fn pull_top_flight(tab: BrowserTab) {
  point_at(tab, 2300.0, 200.0)
  tab.pointer_down()
  point_at(tab, 2350.0, 900.0)
}

test "a flight is dragged by its steps, and is checked on the way" {
  tab = open_tab("/")
  pull_top_flight(tab)
  expect flights(tab) == ["450", "1850"]
  expect verdict(tab).has("The going of 211.9 is under your limit of 240.")

  tab.pointer_up()
  point_at(tab, 2300.0, 400.0)
  expect flights(tab) == ["450", "1850"]
  expect tab.texts(css("#step-14 header p")) == ["850 × 212 × 40"]
}

test "a flight that's dragged 40 from the wall clings to it by its string" {
  tab = open_tab("/")
  tab.click("Stair")
  tab.click("Strings")
  point_at(tab, 2300.0, 200.0)
  tab.pointer_down()
  point_at(tab, 2300.0, 240.0)
  tab.pointer_up()
  expect tab.value("Along that edge") == "50" and flights(tab) == ["1100", "1850"]
}

test "a turn that's dragged into the wall has its steps named" {
  tab = open_tab("/")
  point_at(tab, 0.0, 0.0)
  tab.pointer_down()
  point_at(tab, -200.0, 0.0)
  tab.pointer_up()
  expect verdict(tab).has("Steps 1, 2, 3, 4, 5 and 6 are in the wall.")
}

test "Escape puts a drag back, and the rest of it does nothing" {
  tab = open_tab("/")
  pull_top_flight(tab)
  tab.press("escape")
  point_at(tab, 2300.0, 700.0)
  tab.pointer_up()
  expect flights(tab) == ["1150", "1850"]
}

test "a touch that the browser cancels is put back" {
  tab = open_blank_tab()
  tab.add_touch_screen()
  tab.visit("/")
  (start, end) = (on_sheet(425.0, 2050.0), on_sheet(425.0, 1600.0))
  tab.finger_down(plan(), start.0, start.1)
  tab.finger_move(plan(), end.0, end.1)
  expect flights(tab) == ["700", "1850"]
  tab.cancel_touch()
  expect flights(tab) == ["1150", "1850"]
}

test "the arrow keys move a handle by a centimeter, or with Shift a millimeter" {
  tab = open_tab("/")
  tab.press_in("Move the foot", "down")
  tab.press_in("Move turn 1", "shift+right")
  expect flights(tab) == ["1160", "1849"]
  tab.press_in("Move flight 2", "down")
  expect flights(tab) == ["1150", "1849"]
}

test "a whole drag is one step to undo" {
  tab = open_tab("/")
  pull_top_flight(tab)
  point_at(tab, 2300.0, 500.0)
  tab.pointer_up()
  expect flights(tab) == ["850", "1850"]
  tab.click("Undo")
  expect flights(tab) == ["1150", "1850"] and tab.is_disabled("Undo")
}

test "another tab can take away the flight that's being dragged" {
  (other, tab) = (open_tab("/"), open_tab("/"))
  other.click("Stair")
  pull_top_flight(tab)
  other.click("Remove turn 1")
  point_at(tab, 2300.0, 500.0)
  tab.pointer_up()
  expect flights(tab) == ["3668"]
}

fn open_phone() -> BrowserTab {
  tab = open_blank_tab()
  tab.add_touch_screen()
  tab.resize(390, 800)
  tab.visit("/")
  tab
}

fn step_13() -> (F64, F64) { on_sheet(2300.0, 200.0) }

fn touch(tab: BrowserTab, spot: (F64, F64), finger: Int = 1) {
  tab.finger_down(plan(), spot.0, spot.1, finger: finger)
}

// Slides a finger to this many of the screen's pixels below a spot on the sheet.
fn slide(tab: BrowserTab, spot: (F64, F64), pixels: F64, finger: Int = 1) {
  below = spot.1 + pixels * 560.0 / tab.bounding_box(plan()).width
  tab.finger_move(plan(), spot.0, below, finger: finger)
}

fn is_untouched(tab: BrowserTab) -> Bool {
  flights(tab) == ["1150", "1850"] and tab.is_disabled("Undo")
}

test "a tap that slips picks its step, and moves nothing" {
  tab = open_phone()
  touch(tab, step_13())
  slide(tab, step_13(), each(5.0, 8.0))
  tab.finger_up()
  expect is_untouched(tab)
  expect tab.attribute(css("#plan .selected"), "data-step") == "13"
}

test "two fingers that are spread on the steps move nothing" {
  tab = open_phone()
  (upper, lower) = (on_sheet(425.0, 500.0), on_sheet(425.0, 1700.0))
  touch(tab, upper)
  touch(tab, lower, finger: 2)
  tab.finger_move(plan(), upper.0 + 30.0, upper.1 - 30.0)
  tab.finger_move(plan(), lower.0 - 30.0, lower.1 + 30.0, finger: 2)
  tab.finger_up()
  tab.finger_up(finger: 2)
  expect is_untouched(tab)
}

test "a second finger puts a drag back, and nothing moves until both are lifted" {
  tab = open_phone()
  touch(tab, step_13())
  slide(tab, step_13(), 40.0)
  expect flights(tab) == ["660", "1850"]

  // It lands on a step, on the bare floor, or off the plan.
  (target, spot) = each(
    (plan(), on_sheet(425.0, 1700.0)),
    (plan(), on_sheet(2500.0, 2400.0)),
    (css("#plan h2"), (10.0, 10.0)),
  )
  tab.finger_down(target, spot.0, spot.1, finger: 2)
  expect is_untouched(tab)
  tab.finger_up(finger: 2)
  slide(tab, step_13(), 60.0)
  tab.finger_up()
  expect is_untouched(tab)

  touch(tab, step_13())
  slide(tab, step_13(), 40.0)
  tab.finger_up()
  expect flights(tab) == ["660", "1850"] and not tab.is_disabled("Undo")
}

test "a mouse still drags after 5 pixels" {
  tab = open_tab("/")
  tab.resize(390, 800)
  (x, y) = step_13()
  tab.point_at(plan(), x, y)
  tab.pointer_down()
  tab.point_at(plan(), x, y + 5.0 * 560.0 / tab.bounding_box(plan()).width)
  tab.pointer_up()
  expect flights(tab) == ["1090", "1850"]
}

test "however three fingers come and go, only one that's alone and strays 10 pixels drags" {
  set_time_limit(120s)
  var rng = random.new(each(0..4))
  tab = open_phone()

  // The first three are on the top flight's steps or its handle, and the last is on the floor.
  spots = [step_13(), on_sheet(1500.0, 200.0), on_sheet(1775.0, 850.0), on_sheet(3200.0, 1500.0)]
  var down = Map<Int, Int>(), is_crowded = false, is_drag = false
  for _ in 0..50 {
    // A finger that's already down is likelier to act, or one would seldom be alone for long.
    finger = if rng.chance(0.6) { rng.choice(down.keys()) else 1 } else { rng.between(1, 3) }
    if down.get(finger) is some(spot) {
      if rng.chance(0.5) {
        pixels = [5.0, 9.5, 10.5, 40.0][rng.below(4)]
        slide(tab, spots[spot], pixels, finger: finger)
        if not is_crowded and spot < 3 and pixels >= 10.0 { is_drag = true }
      } else {
        tab.finger_up(finger: finger)
        _ = down.swap_remove(finger)
        if is_drag { tab.click("Undo") }
        is_drag = false
      }
    } else {
      (is_crowded, is_drag) = (not down.is_empty(), false)
      spot = rng.below(spots.size)
      touch(tab, spots[spot], finger: finger)
      down[finger] = spot
    }

    expect (flights(tab) != ["1150", "1850"]) == is_drag and tab.is_disabled("Undo")
  }
}
