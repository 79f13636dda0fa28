import widgets/toasts
import widgets/tooltips
import ./state/clock
import ./state/commands
import ./state/drag
import ./state/editor
import ./views/axis { Axis, months_of_history }
import ./views/overview { Overview }
import ./views/parcel_form { ParcelForm }
import ./views/side_panel { SidePanel }
import ./views/timeline { Timeline }
import ./views/top_bar { TopBar }
import ./views/town_form { TownForm }

view Page() {
  live axis = Axis { first: clock.now - months_of_history, end: clock.now + 36 }

  <div class="app" on.keydown={commands.press(event)}>
    <main>
      <TopBar/>
      <Overview board={drag.board} end={@axis.end}/>
      <Timeline board={drag.board} axis={@axis}/>
    </main>
    <SidePanel board={drag.board} end={@axis.end}/>
    match editor.open {
      some(:town(id)) => <TownForm id={id}/>
      some(:parcel(id)) => <ParcelForm id={id}/>
      none => {}
    }
    <toasts.ToastList/>
    if drag.held is none { <tooltips.Tooltips/> }
  </div>
}
