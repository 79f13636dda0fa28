import widgets/tooltips
import ./state/clock
import ./state/commands
import ./state/drag
import ./views/axis { Axis, months_of_history }
import ./views/overview { Overview }
import ./views/side_panel { SidePanel }
import ./views/timeline { Timeline }
import ./views/top_bar { TopBar }

view Page() {
  live axis = Axis { first: clock.now - months_of_history, end: clock.now + 36 }

  <div class="app" on.keydown={commands.press(event)}>
    <main>
      <TopBar/>
      <Overview board={drag.board} end={@axis.end}/>
      <Timeline board={drag.board} axis={@axis}/>
    </main>
    <SidePanel board={drag.board} end={@axis.end}/>
    if drag.held is none { <tooltips.Tooltips/> }
  </div>
}
