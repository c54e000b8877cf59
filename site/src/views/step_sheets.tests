import test_tabs { BrowserTab, css }
import ../geometry/polygon
import ../rules/samples
import ./helpers { drawn, open_with }

with test_tabs

test "every step has a sheet, and a square one is dimensioned with its nosing" {
  tab = open_with(samples.straight())
  expect tab.texts(css(".sheets h3")) == List.filled_by(12, i => "Step {i + 1}")
  expect tab.texts(css("#step-1 header p")) == ["800 × 280 × 40"]
  expect tab.texts(css("#step-1 .sides text")) == ["800", "280", "800", "280"]
  expect tab.texts(css(".sheets .going")) == List.filled(12, "250.0")
  expect tab.texts(css("#step-3 .badge")) == ["short of headroom"]
  expect tab.count(css(".sheets .badge")) == 2
}

test "a kite's sheet has its sides, its angles and its board" {
  var design = samples.three_winders()
  design.timber.nosing = 0
  tab = open_with(design)
  expect tab.texts(css("#step-2 .dimension")) == ["board 1230", "board 520"]
  expect tab.texts(css("#step-2 .sides text")) == ["1039", "1039", "380", "380"]
  expect tab.texts(css("#step-2 .letter")) == ["A", "B", "C", "D"]
  expect tab.texts(css("#step-2 td"))[10..15] == ["C", "329", "520", "120.0°", "380"]
  expect tab.texts(css("#step-2 .badge")) == ["too narrow"]
}

test "a template has one unit to the millimeter" {
  tab = open_with(samples.straight())
  tab.click("Full-size template of step 12")
  file = tab.downloads()[0]
  expect file.name == "step-12.svg"
  expect file.text().contains(`width="820mm" height="270mm" viewBox="-10 -10 820 270"`)
  expect file.text().contains(`d="M 0 250 L 800 250 L 800 0 L 0 0 Z" stroke="black"`)
}

test "without strings, the heavy line runs from corner A to corner B" {
  tab = open_with(samples.straight())
  expect drawn(tab, "#step-1 .front") == drawn(tab, "#step-1 .tread")[..2]
}

test "a winder is drawn top side up, with the next step's edge dashed a nosing inside it" {
  var design = samples.three_winders()
  design.timber.is_grain_along_front = true
  tab = open_with(design)

  // The nosing adds 30 / cos 30° to the 519.6 at the wide end. At the tip it stops on the next
  // step's back edge, 30 / sin 30° from the corner.
  expect tab.texts(css("#step-1 td")).chunks(5).map(row => row.join(" "))
    == ["A 0 0 90.0° 900", "B 900 0 60.0° 60", "C 870 52 150.0° 1005", "D 0 554 60.0° 554"]
  expect on_board(tab, "tread") == [(0, 0), (900, 0), (870, 52), (0, 554)]
  expect on_board(tab, "front") == [(0, 0), (900, 0)]
  expect on_board(tab, "guide") == [(0, 520), (900, 0)]
}

// A line on the sheet of that winder, in millimeters along and up its board of 900.
fn on_board(tab: BrowserTab, part: Str) -> List<(Int, Int)> {
  board = drawn(tab, "#step-1 .board")
  drawn(tab, "#step-1 .{part}").map(point => {
    place = (point - board[3]) * 900.0 / (board[2].x - board[3].x)
    (polygon.round(place.x), polygon.round(-place.y))
  })
}

test "the note over the sheets says whether their sizes have the tongues" {
  var design = samples.quarter_turn_with_strings()
  design.house.opening_y = 940
  tab = open_with(design)
  note = css(".sheets:has(#step-1) > header .note")
  expect tab.texts(note)[0]
    .ends_with("Sizes are finished and include the tongues, so add your own only for sawing.")

  tab.click("Stair")
  tab.click("Strings")
  expect tab.texts(note)[0]
    .ends_with("Sizes are finished, so add your own for sawing and for housings.")
}
