// Saves the design as a file, and opens one, from this version of the page or an earlier one.
import browser
import json
import widgets/toasts
import ./rules/design { Design }
import ./workshop

// The fields that one version added to an object in the file, which is found by following `within`.
data Addition { within: List<Str>, fields: List<Str> }

// A file from before an addition has none of its fields, and opens with their defaults.
const additions = [
  Addition { within: [], fields: ["strings"] },
  Addition { within: ["strings"], fields: ["is_head_cut", "below_floor"] },
]

pub fn save() {
  Files.download(File([json.encode(workshop.kept)], "stair.json"))
}

pub action open(file: File) {
  queue if running

  text = await Files.read_text(file)
  if text is some(saved) and read_design(saved) is some(opened) {
    workshop.change(it => it = opened)
    toasts.show("The stair is open. Undo brings back the one before.")
  } else {
    toasts.show(refusal(text else ""), kind: :error)
  }
}

// Every field of a design has a default, so any JSON object would read as one, with the sample's
// measurements for those that it lacks. So a file has to hold just what saving its design would
// write, less any addition that it says nothing of.
fn read_design(text: Str) -> Design? {
  opened = try json.try_decode<Design>(text)
  given = try in_order(text)
  var expected = try in_order(json.encode(opened))
  for addition in additions {
    paths = addition.fields.map(field => addition.within + [field])
    if paths.any(path => has(given, path)) { continue }
    for path in paths { _ = expected.remove_at(path) }
  }

  if given == expected { opened } else { none }
}

fn has(tree: json.Tree, path: [Str]) -> Bool {
  name = path.first() else return true
  tree.get(name) is some(part) and has(part, path[1..])
}

fn in_order(text: Str) -> json.Tree? {
  var tree = try json.Tree.read_json(text)
  tree.sort()
  tree
}

// When strings were added, the owner asked that a size of theirs that's out of range be refused
// with its limit. That was never asked of the older fields, so their files still get the bare
// notice.
fn refusal(text: Str) -> Text {
  notice = "That file isn't a stair that this page saved."
  _ = json.decode<Design>(text) catch error {
    if error.path.starts_with("strings.") { return "{notice} {error}." }
  }

  notice
}
