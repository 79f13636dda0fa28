import widgets/dialog
import widgets/toasts
import widgets/tooltips
import ./rules/board { Board }
import ./rules/calendar { month_text }
import ./rules/sample { sample_board }
import ./rules/saving { save_parcel }
import ./state/clock
import ./state/commands
import ./state/drag
import ./state/editor
import ./state/horizon
import ./views/overview { Overview }
import ./views/parcel_form { ParcelForm }
import ./views/side_panel { SidePanel }
import ./views/top_bar { TopBar }
import ./views/town_form { TownForm }
import ./views/workspace { Workspace }
import ./state/plan

// Of a Board's methods, only these two can rewrite a contract or a count, so few places may use
// them.
claim never uses Board.put_parcel except [save_parcel, plan.revert_trial, sample_board]
claim never uses save_parcel except [ParcelForm]
claim never uses Board.put_town except [TownForm, sample_board]

view Page() {
  // A drag ends here and not on its bar, which another tab may have deleted meanwhile.
  <div
    class="app"
    on.keydown={commands.press(event)}
    on.pointerup={drag.drop(event)}
    on.pointercancel={drag.cancel()}
  >
    <main>
      <TopBar/>
      if plan.is_unreadable {
        <p class="alert warning" role="alert">
          "The board that was saved in this browser can't be read, so this is the sample."
        </p>
      }
      for town in drag.board.towns {
        if town.counted > clock.now {
          <p class="alert warning" role="alert">
            "{town.name} isn't projected before {month_text(town.counted)}, the month of its count, so a gap may be hidden. "
            "Check this device's date, or type a different number of finished lots."
          </p>
        }
      }
      if drag.board.towns.is_empty() {
        <Welcome/>
      } else {
        <Overview board={drag.board} end={horizon.end}/>
        <Workspace board={drag.board}/>
      }
    </main>
    <SidePanel board={drag.board} end={horizon.end}/>
    match editor.open {
      some(:town(id)) => <TownForm id={id}/>
      some(:parcel(id)) => <ParcelForm id={id}/>
      none => {}
    }
    <dialog.ConfirmDialog/>
    <toasts.ToastList/>
    if drag.held is none { <tooltips.Tooltips/> }
  </div>
}

view Welcome() {
  <div class="empty">
    <h2>"Start with a town"</h2>
    <p>
      "Say how many finished lots it has and how fast it sells. Then add the parcels that will supply it."
    </p>
    <button class="primary" on.click={editor.add_town()}>"Add your first town"</button>
  </div>
}
