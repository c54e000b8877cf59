// Things that the page's tests often do.
import json
import test_tabs { BrowserTab, css, open_tab, role }
import ../geometry/vector { Vector }
import ../rules/design { Design }

pub fn open_with(design: Design) -> BrowserTab {
  tab = open_tab("/")
  tab.store(:local, "design", json.encode(design))
  tab
}

pub fn enter(tab: BrowserTab, field: Str, number: Int) {
  tab.type(role(:field, field), "{number}")
  tab.press("enter")
}

// The labels of the number fields that are showing.
pub fn number_fields(tab: BrowserTab) -> List<Text> { tab.texts(css("label:has([type=number])")) }

pub fn verdict(tab: BrowserTab) -> List<Text> { tab.texts(css(".verdict strong")) }
pub fn flights(tab: BrowserTab) -> List<Text> { tab.texts(css("#plan .dimension")) }

// The points of an SVG path that's made of straight lines.
pub fn points_of(path: Str) -> List<Vector> {
  numbers = path.split(' ').list().filter_map(word => word.to_float())
  List.filled_by(numbers.size / 2, i => Vector(numbers[2 * i], numbers[2 * i + 1]))
}

pub fn attribute_of(tab: BrowserTab, selector: Str, name: Str) -> Text {
  tab.attribute(css(selector), name) else panic("{selector} has no {name}")
}

// The points of a path that's on the page.
pub fn drawn(tab: BrowserTab, selector: Str) -> List<Vector> {
  points_of(attribute_of(tab, selector, "d"))
}

// The points of each path of one color in a template.
pub fn drawn_in(file: Str, color: Str) -> List<List<Vector>> {
  lines = file.lines().filter(line => line.contains("stroke=\"{color}\""))
  lines.map(line => points_of(line.split('"').list()[1]))
}
