// The page's title, and the commands that concern the whole design.
import browser
import icons { Icon }
import json
import uploads
import widgets/toasts
import ../rules/design { Design }
import ../workshop
import ./proposals { Proposals }

const head_fields: List<Text> = ["is_head_cut", "below_floor"]

fn save_file() {
  Files.download(File([json.encode(workshop.kept)], "stair.json"))
}

// Every field of a design has a default, so any JSON object would read as one, with the sample's
// measurements for those that it lacks. A file has to hold just what saving its design would write,
// except that one from before there were strings, or a cut at their head, says nothing of those.
fn read_design(text: Str) -> Design? {
  opened = try json.try_decode<Design>(text)
  given = try in_order(text)
  var whole = try in_order(json.encode(opened))
  if head_fields.all(field => given.get("strings")?.get(field) is none) {
    for field in head_fields { _ = whole.remove_at(["strings", field]) }
  }

  if given.get("strings") is none { _ = whole.remove("strings") }
  if given == whole { opened } else { none }
}

fn in_order(text: Str) -> json.Tree? {
  var tree = try json.Tree.read_json(text)
  tree.sort()
  tree
}

fn refusal(text: Str) -> Text {
  notice = "That file isn't a stair that this page saved."
  _ = json.decode<Design>(text) catch error {
    if error.path.starts_with("strings.") { return "{notice} {error}." }
  }

  notice
}

action open_file(file: File) {
  queue if running

  text = await Files.read_text(file)
  if text is some(saved) and read_design(saved) is some(opened) {
    workshop.change(it => it = opened)
    toasts.show("The stair is open. Undo brings back the one before.")
  } else {
    toasts.show(refusal(text else ""), kind: :error)
  }
}

pub view Masthead() {
  var is_proposing = false

  fn choose(design: Design) {
    @is_proposing = false
    workshop.change(it => it = design)
  }

  <header class="masthead">
    <img src="/icon.svg" alt="" width="28" height="28"/>
    <h1>"Winding Stair Setting Out"</h1>
    <div class="row">
      <button
        class="ghost icon"
        aria-label="Undo"
        data-tip="Undo"
        disabled={not workshop.can_undo}
        on.click={workshop.step_back()}
      >
        <Icon name={icons.undo_2}/>
      </button>
      <button
        class="ghost icon"
        aria-label="Redo"
        data-tip="Redo"
        disabled={not workshop.can_redo}
        on.click={workshop.step_forward()}
      >
        <Icon name={icons.redo_2}/>
      </button>
      <uploads.FileButton
        class="ghost"
        accept=".json"
        multiple={false}
        on.files={for file in value { open_file(file) }}
      >
        <Icon name={icons.folder_open}/>"Open"
      </uploads.FileButton>
      <button class="ghost" on.click={save_file()}><Icon name={icons.download}/>"Save"</button>
      <button class="ghost wide-only" on.click={Window.print()}>
        <Icon name={icons.printer}/>"Print"
      </button>
      <button class="primary" on.click={@is_proposing = true}>"Find a fit"</button>
    </div>
  </header>
  if workshop.is_unreadable {
    <p class="alert warning">"Your saved stair couldn't be read, so this is the sample one."</p>
  }
  if @is_proposing {
    <Proposals design={workshop.kept} on.choose={choose(value)} on.close={@is_proposing = false}/>
  }
}
