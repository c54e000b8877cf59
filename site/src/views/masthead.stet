// The page's title, and the commands that concern the whole design.
import browser
import icons { Icon }
import uploads
import ../design_file
import ../rules/design { Design }
import ../workshop
import ./proposals { Proposals }

pub view Masthead() {
  var is_proposing = false

  fn choose(design: Design) {
    @is_proposing = false
    workshop.change(it => it = design)
  }

  <header class="masthead">
    <img src="/icon.svg" alt="" width="28" height="28"/>
    <h1>"Winding Stair Setting Out"</h1>
    <div class="row">
      <button
        class="ghost icon"
        aria-label="Undo"
        data-tip="Undo"
        disabled={not workshop.can_undo}
        on.click={workshop.step_back()}
      >
        <Icon name={icons.undo_2}/>
      </button>
      <button
        class="ghost icon"
        aria-label="Redo"
        data-tip="Redo"
        disabled={not workshop.can_redo}
        on.click={workshop.step_forward()}
      >
        <Icon name={icons.redo_2}/>
      </button>
      <uploads.FileButton
        class="ghost"
        accept=".json"
        multiple={false}
        on.files={for file in value { design_file.open(file) }}
      >
        <Icon name={icons.folder_open}/>"Open"
      </uploads.FileButton>
      <button class="ghost" on.click={design_file.save()}>
        <Icon name={icons.download}/>"Save"
      </button>
      <button class="ghost wide-only" on.click={Window.print()}>
        <Icon name={icons.printer}/>"Print"
      </button>
      <button class="primary" on.click={@is_proposing = true}>"Find a fit"</button>
    </div>
  </header>
  if workshop.is_unreadable {
    <p class="alert warning">"Your saved stair couldn't be read, so this is the sample one."</p>
  }
  if @is_proposing {
    <Proposals design={workshop.kept} on.choose={choose(value)} on.close={@is_proposing = false}/>
  }
}
