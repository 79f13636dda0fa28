import icons { Icon }
import ../state/editor
import ../state/plan
import ./board_menu { BoardMenu }

pub view TopBar() {
  <header class="top-bar">
    <h1><Icon name={icons.land_plot}/>"Land Deal Runway"</h1>
    if plan.is_sample {
      <span class="badge" data-tip="These deals are made up. Start an empty board from the ⋯ menu.">
        "Sample data"
      </span>
    }
    <div class="row end"><Buttons/></div>
  </header>
}

view Buttons() {
  <button
    class="ghost icon"
    aria-label="Undo"
    data-tip="Undo"
    disabled={not plan.can_undo}
    on.click={plan.undo()}
  >
    <Icon name={icons.undo_2}/>
  </button>
  <button
    class="ghost icon"
    aria-label="Redo"
    data-tip="Redo"
    disabled={not plan.can_redo}
    on.click={plan.redo()}
  >
    <Icon name={icons.redo_2}/>
  </button>
  <BoardMenu/>
  <button on.click={editor.add_town()}>"Add town"</button>
  <button class="primary" disabled={plan.saved.towns.is_empty()} on.click={editor.add_parcel()}>
    "Add parcel"
  </button>
}
