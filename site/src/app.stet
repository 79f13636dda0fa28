import icons { Icon }
import widgets/tooltips
import ./state/clock
import ./state/plan
import ./views/axis { Axis, months_of_history }
import ./views/timeline { Timeline }

view Page() {
  live axis = Axis { first: clock.now - months_of_history, end: clock.now + 36 }

  <div class="app">
    <header class="top-bar">
      <h1><Icon name={icons.land_plot}/>"Land Deal Runway"</h1>
    </header>
    <main>
      <Timeline board={plan.saved} axis={@axis}/>
    </main>
    <tooltips.Tooltips/>
  </div>
}
