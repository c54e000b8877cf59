import test_tabs { BrowserTab, css, open_tab }
import ./rules/design { Strings }
import ./rules/samples { Choices }
import ./views/helpers { enter, flights, open_with }

with test_tabs

fn open_file(tab: BrowserTab, contents: [u8]) {
  tab.add_file("chosen.json", "application/json", contents)
  tab.type(css("input[type=file]"), "chosen.json")
}

test "a saved file opens in another browser" {
  tab = open_tab("/")
  enter(tab, "Floor to floor", 2650)
  tab.click("Save")
  other = open_tab("/", browser: "phone")
  open_file(other, tab.downloads()[0].body)
  expect other.value("Floor to floor") == "2650"
  other.click("Undo")
  expect other.value("Floor to floor") == "2783"
}

test "a file that isn't a stair is refused, and the design stays" {
  tab = open_tab("/")
  enter(tab, "Floor to floor", 2650)
  open_file(
    tab,
    each(
      "a shopping list",
      `{"name": "another program's"}`,
      `{}`,
      `{"width": 900}`,
      `{"rise_count": 0}`,
      `{"route": {"arrival": "top", "offset": 0, "flights": [900], "turns": ["left"]}}`,
    ),
  )
  expect tab.is_visible("That file isn't a stair that this page saved.")
  expect tab.value("Floor to floor") == "2650"
}

test "a file opens if it's whole, and not if any measurement is missing" (choices: Choices) {
  design = choices.design()
  expect read_design(json.encode(design)) == design

  // A walking line in the middle, and fanning that's left to the page, are saved as no field.
  whole = json.decode<json.Tree>(json.encode(Design { ..design, inset: none, spread: none }))
  for part in whole.root().entries() {
    var damaged = copy whole
    _ = damaged.remove(part.name)

    // Without any strings, it's a file from before there were any.
    earlier = Design { ..design, inset: none, spread: none, strings: Strings {} }
    expect read_design(damaged.json()) == if part.name == "strings" { some(earlier) } else { none }

    if part.name is "width" | "rise_count" { continue }
    for field in part.value.entries() {
      damaged = copy whole
      _ = damaged.remove_at([part.name, field.name])
      expect read_design(damaged.json()) is none
    }
  }
}

// A field that's added to a design mustn't shut out the files that people already have.
test "a file that the first version saved still opens, however it's laid out" {
  saved = """
    \{
      "width": 900, "rise_count": 14, "inset": 400, "spread": 2,
      "route": \{"arrival": "top", "offset": 0, "flights": [900, 1700], "turns": ["left"]},
      "house": \{
        "floor_height": 2650, "floor_thickness": 200, "room_x": 3000, "room_y": 4000,
        "opening_x": 1800, "opening_y": 2600, "opening_left": 0, "opening_top": 900
      },
      "timber": \{"thickness": 45, "nosing": 25, "is_grain_along_front": true},
      "limits": \{"headroom": 1900, "inner_end": 90, "going": 230, "rise": 200, "floor_at_foot": 600}
    }
    """
  expect read_design(saved)?.house.floor_height == 2650
  expect read_design(saved)?.strings == Strings { is_on: false }
}

test "a file keeps its strings, and is refused if their housing depth is missing or too deep" {
  tab = open_with(samples.quarter_turn_with_strings())
  tab.click("Save")
  saved = tab.downloads()[0].text()

  other = open_tab("/", browser: "phone")
  other.click("Stair")
  open_file(other, saved.replace(`"housing_depth":20,`, ""))
  expect other.is_visible("That file isn't a stair that this page saved.")
  open_file(other, saved.replace(`"housing_depth":20`, `"housing_depth":26`))
  expect other.has_text(css("body"), "must be 10 to 25") and not other.is_checked("Strings")
  open_file(other, saved)
  expect other.is_checked("Strings") and flights(other) == ["1100", "1800"]
}

// The quarter turn with its strings, as it was saved before their heads could be cut.
const before_the_cut = """
  \{
    "width": 850, "rise_count": 15,
    "route": \{"arrival": "right", "offset": 50, "flights": [1100, 1800], "turns": ["right"]},
    "house": \{
      "floor_height": 2783, "floor_thickness": 240, "room_x": 3600, "room_y": 2900,
      "opening_x": 2700, "opening_y": 1550, "opening_left": 0, "opening_top": 0
    },
    "timber": \{"thickness": 40, "nosing": 30, "is_grain_along_front": false},
    "limits": \{"headroom": 2000, "inner_end": 100, "going": 240, "rise": 190, "floor_at_foot": 700},
    "strings": \{"is_on": true, "thickness": 50, "housing_depth": 20, "margin": 40}
  }
  """

test "strings that were saved before the cut open without it, on the boards that they had" {
  tab = open_tab("/")
  if each(true, false) {
    open_file(tab, before_the_cut)
  } else {
    tab.store(:local, "design", before_the_cut)
    tab.reload()
  }

  tab.click("Stair")
  expect tab.is_checked("Strings") and not tab.is_checked("Cut the head level")
  expect tab.texts(css("#strings article header p"))
    == ["2357 × 401 × 50", "1700 × 347 × 50", "3284 × 451 × 50", "2631 × 399 × 50"]
}

test "a file keeps its cut, and is refused if that's too far below the floor" {
  tab = open_with(samples.cut_below(samples.quarter_turn_with_strings(), 30))
  tab.click("Save")
  saved = tab.downloads()[0].text()

  other = open_tab("/", browser: "phone")
  other.click("Stair")
  open_file(other, saved.replace(`"below_floor":30`, `"below_floor":301`))
  expect other.has_text(css("body"), "must be 0 to 300") and not other.is_checked("Strings")
  open_file(other, saved)
  expect other.is_checked("Cut the head level") and other.value("Below the upper floor") == "30"
}

test "a file says that it's open, or is refused, with a reason if that's in its strings" {
  var design = samples.quarter_turn_with_strings()
  design.strings.is_on = false
  tab = open_with(design)
  tab.click("Save")
  saved = tab.downloads()[0].text()

  refused = "That file isn't a stair that this page saved."
  (file, notice, lengths) = each(
    (saved, "The stair is open. Undo brings back the one before.", "1100 1800"),
    (
      saved.replace(`"margin":40`, `"margin":101`),
      "{refused} \"strings.margin\": must be 20 to 100.",
      "1150 1850",
    ),
    (saved.replace(`"rise_count":15`, `"rise_count":31`), refused, "1150 1850"),
  )

  other = open_tab("/", browser: "phone")
  open_file(other, file)
  expect other.is_visible(notice) and flights(other).join(" ") == lengths
}
