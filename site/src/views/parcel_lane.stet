// One parcel on the board: its stages as a bar, with its contract's dates pinned above them.
import ../rules/calendar { month_text }
import ../rules/parcel { Parcel }
import ../rules/schedule { Stage }
import ../state/clock
import ./axis { Axis, share }
import ./contract_marks { ContractMarks }
import ./words

pub view ParcelLane(parcel: Parcel, axis: Axis) {
  live length = parcel.schedule.ready() - parcel.schedule.start

  <div class="lane parcel" id="parcel-{parcel.id}" class.abandoned={not parcel.is_active()}>
    <div class="lane-label">
      <strong>{parcel.name}</strong>
      <small>"{words.lots(parcel.lots)} · {words.status(parcel, clock.now)}"</small>
    </div>
    <div class="track">
      <div
        class="bar"
        style.left="{axis.at(parcel.schedule.start)}%"
        style.width="{axis.width(@length)}%"
      >
        for stage in Stage.all {
          <div
            class="stage stage-{stage.name}"
            style.width="{share(parcel.schedule.phase(stage).months, @length)}%"
            style.padding-left="{share(hidden_months(parcel, stage, axis), @length)}%"
            data-tip={describe(parcel, stage)}
          >
            <span class="stage-name">{stage.label}</span>
          </div>
        }
        <span class="lots-ready">{words.lots(parcel.lots)}</span>
      </div>
      <ContractMarks parcel={parcel} axis={axis}/>
    </div>
  </div>
}

// The months of a stage that are off the left of the board. Its name is centered in the rest.
fn hidden_months(parcel: Parcel, stage: Stage, axis: Axis) -> Int {
  (axis.first - parcel.schedule.start_of(stage)).clamp(0, parcel.schedule.phase(stage).months)
}

fn describe(parcel: Parcel, stage: Stage) -> Text {
  phase = parcel.schedule.phase(stage)
  from = month_text(parcel.schedule.start_of(stage))
  "{stage.label}: {words.months(phase.months)} from {from}, {words.dollars(phase.cost)}"
}
