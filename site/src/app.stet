// A planner that fits a winding stair into a measured opening.
import ./gesture
import ./views/measurements { Measurements }
import ./views/plan { Plan }
import ./views/side_view { SideView }
import ./views/summary { Figures, Verdict }
import ./workshop

view Page() {
  <div on.keydown.escape={gesture.cancel()}>
    <header class="masthead">
      <img src="/icon.svg" alt="" width="28" height="28"/>
      <h1>"Winding Stair Setting Out"</h1>
    </header>
    <div class="workshop">
      <Measurements design={workshop.current}/>
      <main class="bench">
        <Figures stair={workshop.layout} report={workshop.report}/>
        <Plan stair={workshop.layout}/>
        <SideView stair={workshop.layout} report={workshop.report} step={workshop.selected}/>
        <Verdict stair={workshop.layout} report={workshop.report}/>
      </main>
    </div>
  </div>
}
