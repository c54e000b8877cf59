// A planner that fits a winding stair into a measured opening.
import ./views/measurements { Measurements }
import ./views/plan { Plan }
import ./workshop

view Page() {
  <div>
    <header class="masthead">
      <img src="/icon.svg" alt="" width="28" height="28"/>
      <h1>"Winding Stair Setting Out"</h1>
    </header>
    <div class="workshop">
      <Measurements design={workshop.current}/>
      <main class="bench">
        <Plan stair={workshop.layout}/>
      </main>
    </div>
  </div>
}
