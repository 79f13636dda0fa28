// The column beside the board. On a narrow screen it rises from the bottom when there's a need.
import ../rules/board { Board }
import ../rules/calendar { Month }
import ../state/drag
import ../state/selection
import ./coming_up { ComingUp }
import ./impact_card { ImpactCard }
import ./parcel_details { ParcelDetails }

pub view SidePanel(board: Board, end: Month) {
  <aside class="side-panel">
    if selection.parcel_id is some(id) and board.parcel(id) is some(parcel) {
      <div class="details" key={id}><ParcelDetails parcel={parcel}/></div>
    } else {
      <div class="details idle"><ComingUp board={board}/></div>
    }
    // This is last, so that it doesn't push a button away from someone who's pressing it again.
    <div class="latest" aria-live="polite">
      if drag.compared is some(before) { <ImpactCard before={before} board={board} end={end}/> }
    </div>
  </aside>
}
