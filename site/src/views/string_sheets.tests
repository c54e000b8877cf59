import test_tabs { BrowserTab, css, open_tab }
import ../rules/route { Route }
import ../rules/samples
import ./helpers { open_with, points_of }

with test_tabs

fn on_sheet(name: Str, part: Str) -> Text { css("#strings [data-string='{name}'] {part}") }

// Each housing's step, height, start and end.
fn housings(tab: BrowserTab, name: Str) -> List<Text> {
  tab.texts(on_sheet(name, ".housings td")).chunks(6).map(row => row[..4].join(" "))
}

test "a straight stair's strings have their sheets" {
  tab = open_with(samples.straight_with_strings())
  expect tab.texts(css("#strings h3")) == ["Left 1", "Right 1"]
  for name in ["Left 1", "Right 1"] {
    expect tab.texts(on_sheet(name, "header p")) == ["4319 × 287 × 50"]
    rows = housings(tab, name)
    expect rows.size == 13 and tab.count(on_sheet(name, ".housing")) == 13
    expect [rows[0], rows[1], rows[12]] == ["1 200 0 280", "2 400 250 530", "13 2600 3000 3250"]
  }

  // The foot is 251.2 high and 144 long, and lies at a pitch of 4 in 5 on the board.
  expect tab.texts(on_sheet("Left 1", ".housings td"))[4..6] == ["125, 246", "344, 71"]
  expect tab.texts(on_sheet("Left 1", ".corners td"))[..10]
    == ["A", "0", "90", "90.0°", "144", "B", "112", "0", "141.3°", "3978"]

  [left, right] = ["Left 1", "Right 1"].map(
    name => points_of(tab.attribute(on_sheet(name, ".sawn"), "d") else panic("it's drawn"))
  ) else panic("there are two")
  expect left.all(one => right.any(other => samples.is_at(other, 820.0 - one.x, one.y)))
}

test "a quarter turn's sheets have the tread that's housed in all four, and their mitres" {
  tab = open_with(samples.quarter_turn_with_strings())
  expect housings(tab, "Left 1")[5] == "6 1113 1581 1950"
  expect housings(tab, "Right 1")[5] == "6 1113 1005 1100"
  expect housings(tab, "Left 2")[..2] == ["6 1113 0 292", "7 1298 254 730"]
  expect housings(tab, "Right 2")[0] == "6 1113 0 83"
  expect tab.texts(on_sheet("Right 2", ".housed")) == List.filled_by(9, i => "{i + 6}")
  expect tab.texts(on_sheet("Left 1", "> .note")) == [
    "Its face is 1950 long on the plan. The lower end is cut plumb and square. "
      + "The upper end is mitred, with its back 50 past its face. Housings are 40 high and 20 deep.",
  ]
  expect tab.has_text(on_sheet("Right 2", "> .note"), "lower end is mitred, with its back 50 short")
  expect tab.count(css("#strings .guide")) == 4 and tab.count(css("#strings .badge")) == 0
}

test "a side with no length has no sheet" {
  var design = samples.quarter_turn_with_strings()
  design.route = Route(:right, 50, [0, 1800], [:right])
  expect open_with(design).texts(css("#strings h3")) == ["Left 1", "Left 2", "Right 2"]
}

test "the sheets come with the switch, say what's wrong with a string, and are printed" {
  tab = open_tab("/")
  expect tab.count(css("#strings")) == 0
  tab.click("Stair")
  tab.click("Strings")
  expect tab.texts(css("#strings .badge")) == ["in the wall", "in the wall"]
  tab.resize(375, 700)
  expect not tab.overflows_horizontally(css("html"))
  tab.resize(720, 1000)
  tab.set_printing(true)
  expect tab.is_visible(on_sheet("Right 2", ".drawing")) and housings(tab, "Right 2").size == 9
  expect not tab.overflows_horizontally(on_sheet("Right 2", ".housings .compact"))
}

test "the longest string has every housing in its table" {
  var design = samples.straight_with_strings()
  design.rise_count = 30
  expect housings(open_with(design), "Right 1").size == 29
}

test "a string's template has its outline and its housings, at full size" {
  tab = open_with(samples.straight_with_strings())
  tab.click("Full-size template of Right 1")
  (file, text) = (tab.downloads()[0], tab.downloads()[0].text())
  expect file.name == "string-right-1.svg" and text.contains("<title>Right 1</title>")
  expect text.contains(`width="4339mm" height="307mm" viewBox="-10 -10 4339 307"`)

  [outlines, slots] = ["black", "blue"].map(color => {
    lines = text.lines().filter(line => line.contains("stroke=\"{color}\""))
    lines.map(
      line => polygon.sides(points_of(line.split('"').list()[1]))
        .map(side => polygon.round(side.length()))
    )
  }) else panic("there are two")

  expect outlines == [[251, 4162, 366, 3978, 144]]
  expect slots.size == 13 and slots[12] == [250, 40, 250, 40]
  expect slots[..12].all(slot => slot == [280, 40, 280, 40])
}
