// One town on the board.
import icons { Icon }
import ../rules/calendar { month_text }
import ../rules/parcel { Parcel }
import ../rules/supply { Town, as_before, gaps, outlook }
import ../state/clock
import ../state/drag
import ../state/editor
import ./axis { Axis }
import ./parcel_lane { ParcelLane }
import ./supply_chart { SupplyChart }
import ./words

pub view TownSection(town: Town, parcels: List<Parcel>, axis: Axis) {
  live months = outlook(town, parcels, clock.now, axis.end)
  live earlier = if drag.compared is some(before) {
    outlook(town, as_before(parcels, before), clock.now, axis.end)
  } else {
    @months
  }

  live shortages = gaps(@months)

  <section class="town" aria-label={town.name}>
    <div class="guides" aria-hidden="true">
      for gap in @shortages {
        <span
          class="gap-band"
          style.left="{axis.at(gap.first)}%"
          style.width="{axis.width(gap.last + 1 - gap.first)}%"
        ></span>
      }
    </div>
    <div class="lane">
      <div class="lane-label">
        <div class="town-name">
          <h2>{town.name}</h2>
          <button
            class="ghost icon small"
            aria-label="Edit {town.name}"
            data-tip="Change its lots or pace"
            on.click={editor.edit_town(town.id)}
          >
            <Icon name={icons.pencil}/>
          </button>
        </div>
        <small class="town-facts">
          "{words.lots(town.lots_in(parcels, clock.now))} · sells {town.pace} a month"
        </small>
        if @shortages.first() is some(gap) {
          <span class="badge danger">"Runs out {month_text(gap.first)}"</span>
        } else if town.counted > clock.now {
          <span class="badge warning">"Not projected"</span>
        } else {
          <span class="badge success">"Covered to {month_text(axis.end - 1)}"</span>
        }
      </div>
      <SupplyChart months={@months} earlier={@earlier} axis={axis}/>
    </div>
    for parcel in parcels { <ParcelLane parcel={parcel} axis={axis}/> }
  </section>
}
