import widgets/toasts
import widgets/tooltips
import ./state/commands
import ./state/drag
import ./state/editor
import ./state/horizon
import ./views/overview { Overview }
import ./views/parcel_form { ParcelForm }
import ./views/side_panel { SidePanel }
import ./views/top_bar { TopBar }
import ./views/town_form { TownForm }
import ./views/workspace { Workspace }

view Page() {
  <div class="app" on.keydown={commands.press(event)}>
    <main>
      <TopBar/>
      <Overview board={drag.board} end={horizon.end}/>
      <Workspace board={drag.board}/>
    </main>
    <SidePanel board={drag.board} end={horizon.end}/>
    match editor.open {
      some(:town(id)) => <TownForm id={id}/>
      some(:parcel(id)) => <ParcelForm id={id}/>
      none => {}
    }
    <toasts.ToastList/>
    if drag.held is none { <tooltips.Tooltips/> }
  </div>
}
