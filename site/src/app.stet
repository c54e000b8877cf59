// A planner that fits a winding stair into a measured opening.
import widgets/shortcuts
import widgets/toasts
import widgets/tooltips
import ./gesture
import ./typing
import ./views/cutting_list { CuttingList }
import ./views/masthead { Masthead }
import ./views/measurements { Measurements }
import ./views/model { Model }
import ./views/plan { Plan }
import ./views/side_view { SideView }
import ./views/step_sheets { StepSheets }
import ./views/string_sheets { StringSheets }
import ./views/summary { Figures, Verdict }
import ./workshop

type Shortcut = undo | redo | cancel_drag

const commands = [
  shortcuts.Command { id: Shortcut.undo, label: "Undo", keys: "mod+z" },
  shortcuts.Command { id: Shortcut.redo, label: "Redo", keys: "mod+shift+z" },
  shortcuts.Command { id: Shortcut.cancel_drag, label: "Cancel the drag", keys: "escape" },
]

fn run(shortcut: Shortcut) {
  gesture.cancel()
  match shortcut {
    :undo => if not typing.take_back() { workshop.step_back() }
    :redo => workshop.step_forward()
    :cancel_drag => {}
  }
}

view Page() {
  var listener = shortcuts.Listener()

  // The listener would leave Ctrl+Z in a field to the browser, which only undoes the field's text.
  fn press(event: KeyEvent) {
    anywhere = KeyEvent { ..event, in_text_field: false }
    if @listener.press(anywhere, commands) is some(shortcut) { run(shortcut) }
  }

  <div
    on.keydown={press(event)}
    on.beforeinput={typing.begin()}
    on.focusin={typing.forget()}
    on.pointerdown={gesture.cancel_if_second_finger(event)}
  >
    <Masthead/>
    <div class="workshop">
      <Measurements design={workshop.current}/>
      <main class="bench">
        <Figures stair={workshop.layout} report={workshop.report}/>
        <Plan stair={workshop.layout}/>
        <SideView stair={workshop.layout} report={workshop.report} step={workshop.selected}/>
        <Verdict stair={workshop.layout} report={workshop.report}/>
        <Model stair={workshop.layout}/>
        <CuttingList
          stair={workshop.kept_layout}
          report={workshop.kept_report}
          treads={workshop.treads}
          blanks={workshop.blanks}
        />
        <StepSheets
          stair={workshop.kept_layout}
          report={workshop.kept_report}
          treads={workshop.treads}
        />
        if workshop.kept.strings.is_on {
          <StringSheets
            design={workshop.kept}
            report={workshop.kept_report}
            blanks={workshop.blanks}
          />
        }
      </main>
    </div>
    <toasts.ToastList/>
    <tooltips.Tooltips/>
  </div>
}
