import test_tabs { BrowserTab, css, open_tab }
import ../geometry/vector { Vector }
import ../rules/route { Route }
import ../rules/samples
import ./helpers { drawn, drawn_in, enter, open_with, verdict }

with test_tabs

fn sheet(name: Str) -> Text { "#strings [data-string='{name}']" }
fn on_sheet(name: Str, part: Str) -> Text { css("{sheet(name)} {part}") }

fn lengths(corners: [Vector]) -> List<Int> {
  polygon.sides(corners).map(side => polygon.round(side.length()))
}

// Each housing's step, height, start and end.
fn housings(tab: BrowserTab, name: Str) -> List<Text> {
  tab.texts(on_sheet(name, ".housings td")).chunks(6).map(row => row[..4].join(" "))
}

test "a straight stair's strings have their sheets" {
  tab = open_with(samples.straight_with_strings())
  expect tab.texts(css("#strings h3")) == ["Left 1", "Right 1"]
  for name in ["Left 1", "Right 1"] {
    expect tab.texts(on_sheet(name, "header p")) == ["4319 × 287 × 50"]
    rows = housings(tab, name)
    expect rows.size == 13 and tab.count(on_sheet(name, ".housing")) == 13
    expect [rows[0], rows[1], rows[12]] == ["1 200 0 280", "2 400 250 530", "13 2600 3000 3250"]
  }

  // The foot is 251.2 high and 144 long, and lies at a pitch of 4 in 5 on the board.
  expect tab.texts(on_sheet("Left 1", ".housings td"))[4..6] == ["125, 246", "344, 71"]
  expect tab.texts(on_sheet("Left 1", ".corners td"))[..10]
    == ["A", "0", "90", "90.0°", "144", "B", "112", "0", "141.3°", "3978"]

  (left, right) = (drawn(tab, "{sheet("Left 1")} .sawn"), drawn(tab, "{sheet("Right 1")} .sawn"))
  expect left.all(one => right.any(other => samples.is_at(other, 820.0 - one.x, one.y)))
}

test "a quarter turn's sheets have the tread that's housed in all four, and their mitres" {
  tab = open_with(samples.quarter_turn_with_strings())
  expect housings(tab, "Left 1")[5] == "6 1113 1581 1950"
  expect housings(tab, "Right 1")[5] == "6 1113 1005 1100"
  expect housings(tab, "Left 2")[..2] == ["6 1113 0 292", "7 1298 254 730"]
  expect housings(tab, "Right 2")[0] == "6 1113 0 83"
  expect tab.texts(on_sheet("Right 2", ".housed")) == List.filled_by(9, i => "{i + 6}")
  expect tab.texts(on_sheet("Left 1", "> .note")) == [
    "Its face is 1950 long on the plan. The lower end is cut plumb and square. "
      + "The upper end is mitred, with its back 50 past its face. Housings are 40 high and 20 deep.",
  ]
  expect tab.has_text(on_sheet("Right 2", "> .note"), "lower end is mitred, with its back 50 short")
  expect tab.count(css("#strings .guide")) == 4 and tab.count(css("#strings .badge")) == 0
}

test "a side with no length has no sheet" {
  tab = open_with(samples.with_flights([0, 1800]))
  expect tab.texts(css("#strings h3")) == ["Left 1", "Left 2", "Right 2"]
}

test "the sheets come with the switch, say what's wrong with a string, and are printed" {
  tab = open_tab("/")
  expect tab.count(css("#strings")) == 0
  tab.click("Stair")
  tab.click("Strings")
  expect tab.texts(css("#strings .badge")) == ["in the wall", "in the wall"]
  tab.resize(375, 700)
  expect not tab.overflows_horizontally(css("html"))
  tab.resize(720, 1000)
  tab.set_printing(true)
  expect tab.is_visible(on_sheet("Right 2", ".drawing")) and housings(tab, "Right 2").size == 9
  expect not tab.overflows_horizontally(on_sheet("Right 2", ".housings .compact"))
}

test "the longest string has every housing in its table" {
  var design = samples.straight_with_strings()
  design.rise_count = 30
  expect housings(open_with(design), "Right 1").size == 29
}

test "a string's template has its outline and its housings, at full size" {
  tab = open_with(samples.straight_with_strings())
  tab.click("Full-size template of Right 1")
  (file, text) = (tab.downloads()[0], tab.downloads()[0].text())
  expect file.name == "string-right-1.svg" and text.contains("<title>Right 1</title>")
  expect text.contains(`width="4339mm" height="307mm" viewBox="-10 -10 4339 307"`)

  expect drawn_in(text, "black").map(lengths) == [[251, 4162, 366, 3978, 144]]
  slots = drawn_in(text, "blue").map(lengths)
  expect slots.size == 13 and slots[12] == [250, 40, 250, 40]
  expect slots[..12].all(slot => slot == [280, 40, 280, 40])
}

fn board_sizes(tab: BrowserTab) -> List<Text> { tab.texts(css("#strings article header p")) }

// The length of each side, from the table of corners.
fn side_lengths(tab: BrowserTab, name: Str) -> List<Text> {
  tab.texts(on_sheet(name, ".corners td")).chunks(5).map(row => row[4])
}

test "a straight stair's sheets follow the cut, its size, its switch and undo" {
  tab = open_with(samples.straight_with_strings())
  tab.click("Stair")
  tab.click("Cut the head level")
  expect tab.texts(css("#strings .head-cut"))
    == List.filled(2, "The head is cut level, 2800 above the lower floor.")
  expect side_lengths(tab, "Left 1") == ["144", "3978", "315", "64", "4080", "251"]
  expect side_lengths(tab, "Right 1") == ["251", "4080", "64", "315", "3978", "144"]
  expect board_sizes(tab) == List.filled(2, "4287 × 287 × 50") and verdict(tab) == ["It fits."]

  enter(tab, "Below the upper floor", 100)
  expect side_lengths(tab, "Left 1") == ["144", "3978", "215", "189", "3920", "251"]
  expect board_sizes(tab) == List.filled(2, "4225 × 287 × 50")

  tab.click("Cut the head level")
  expect side_lengths(tab, "Left 1").size == 5 and tab.count(css(".head-cut")) == 0
  expect board_sizes(tab) == List.filled(2, "4319 × 287 × 50")

  tab.click("Undo")
  expect tab.texts(css("#strings .head-cut"))
    == List.filled(2, "The head is cut level, 2700 above the lower floor.")
}

test "only a string that's cut has the cut on its sheet" {
  tab = open_with(samples.cut_below(samples.quarter_turn_with_strings(), 30))
  said: List<Text> = ["The head is cut level, 2753 above the lower floor."]
  expect ["Left 1", "Right 1", "Left 2", "Right 2"].map(
    name => tab.texts(on_sheet(name, ".head-cut"))
  ) == [[], [], said, said]
  expect board_sizes(tab)
    == ["2357 × 401 × 50", "1700 × 347 × 50", "3243 × 446 × 50", "2578 × 399 × 50"]
  expect tab.is_visible("254.8") and verdict(tab) == ["It fits."]
}

test "a cut that's held above the top tread says so, by its field and on the sheets" {
  tab = open_with(samples.cut_below(samples.straight_with_strings(), 160))
  tab.click("Stair")
  place = "The head is cut level, 2640 above the lower floor."
  expect tab.texts(css(".head-cut")) == List<Text>.filled(3, place)

  enter(tab, "Below the upper floor", 300)
  reason = "That's 140 higher than you asked, to keep the margin of 40 above the top tread."
  expect tab.texts(css(".head-cut")) == List.filled(3, "{place} {reason}")

  tab.click("Strings")
  expect tab.count(css(".head-cut")) == 0
}

test "a cut string's drawing and template have the same shape, on the same board" {
  tab = open_with(samples.cut_below(samples.straight_with_strings(), 100))
  tab.click("Full-size template of Left 1")
  text = tab.downloads()[0].text()
  expect text.contains(`width="4245mm" height="307mm"`)
  full_size = drawn_in(text, "black")[0]
  expect lengths(full_size) == [144, 3978, 215, 189, 3920, 251]

  (sawn, board) = (drawn(tab, "{sheet("Left 1")} .sawn"), drawn(tab, "{sheet("Left 1")} .board"))
  scale = (board[1].x - board[0].x) / 4225.0
  expect sawn.size == 6
  for i, corner in full_size {
    expect samples.is_at(sawn[i] - board[0], corner.x * scale, corner.y * scale)
  }
}

test "only the string that strikes the upper floor has a badge" {
  var design = samples.quarter_turn_with_strings()
  design.house.opening_y = 940
  tab = open_with(design)
  expect tab.texts(css(".verdict p")).has(
    "Right 2 strikes the upper floor. "
      + "Bring the stair further inside the opening, to leave room for its strings."
  )
  expect tab.texts(on_sheet("Right 2", ".badge")) == ["strikes the upper floor"]
  expect tab.count(css("#strings .badge")) == 1
}

test "a string that no tread meets says so, in place of its housings" {
  var design = samples.quarter_turn_with_strings()
  design.route = Route(:right, 0, [0, 1], [:left])
  (design.rise_count, design.spread, design.timber.nosing) = (23, some(6), 0)
  tab = open_with(design)
  expect tab.texts(css("#strings h3")) == ["Right 1", "Left 2", "Right 2"]
  expect tab.has_text(on_sheet("Left 2", ".housings"), "No tread meets it.")
  expect housings(tab, "Left 2").is_empty()
}
