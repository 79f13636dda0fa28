// One parcel on the board: its stages as a bar, with its contract's dates pinned above them.
import page
import ../rules/calendar { month_text }
import ../rules/parcel { Grip, Parcel }
import ../rules/schedule { Stage }
import ../state/clock
import ../state/drag
import ../state/plan
import ../state/selection
import ./axis { Axis, share }
import ./contract_marks { ContractMarks }
import ./words

pub view ParcelLane(parcel: Parcel, axis: Axis) {
  <div
    class="lane parcel"
    id="parcel-{parcel.id}"
    class.selected={selection.parcel_id == parcel.id}
    class.abandoned={not parcel.is_active()}
  >
    <div class="lane-label">
      <button class="plain name" on.click={selection.select(parcel.id)}>{parcel.name}</button>
      <small>"{words.lots(parcel.lots)} · {words.status(parcel, clock.now)}"</small>
    </div>
    <div class="track">
      if drag.compared is some(before) and before.id == parcel.id {
        <span
          class="was"
          style.left="{axis.at(before.schedule.start)}%"
          style.width="{axis.width(before.schedule.ready() - before.schedule.start)}%"
        ></span>
      }
      <Bar parcel={parcel} axis={axis}/>
      <ContractMarks parcel={parcel} axis={axis}/>
    </div>
  </div>
}

view Bar(parcel: Parcel, axis: Axis) {
  live length = parcel.schedule.ready() - parcel.schedule.start

  fn grab(grip: Grip, event: PointerEvent) {
    track = page.rect(".ruler .track") else return
    drag.begin(parcel.id, grip, event, track.width / F64(axis.end - axis.first))
  }

  // With a modifier, an arrow is one of the browser's shortcuts, such as Back.
  fn nudge(months: Int, event: KeyEvent) {
    if event.alt or event.ctrl or event.meta { return }
    event.prevent_default()
    plan.delay(parcel.id, :whole, months)
  }

  <div
    class="bar"
    class.held={drag.held?.id == parcel.id}
    role="slider"
    tabindex="0"
    aria-label="Move {parcel.name}"
    aria-valuenow={max(0, parcel.schedule.ready() - clock.now)}
    aria-valuetext="Lots ready {month_text(parcel.schedule.ready())}"
    aria-readonly={not parcel.is_open(clock.now)}
    style.left="{axis.at(parcel.schedule.start)}%"
    style.width="{axis.width(@length)}%"
    on.pointerdown={grab(:whole, event)}
    on.pointermove={drag.follow(event)}
    on.click={drag.click(parcel.id)}
    on.keydown.left={nudge(-1, event)}
    on.keydown.right={nudge(1, event)}
  >
    for stage in Stage.all {
      <div
        class="stage stage-{stage.name}"
        style.width="{share(parcel.schedule.work(stage).months, @length)}%"
        style.padding-left="{share(hidden_months(parcel, stage, axis), @length)}%"
        data-tip={describe(parcel, stage)}
      >
        <span class="stage-name">{stage.label}</span>
        if parcel.is_active() and parcel.schedule.end_of(stage) > clock.now {
          // This hears the press before the bar does, so its grip is the one that's held.
          <span class="handle" on.pointerdown={grab(:end_of(stage), event)}></span>
        }
      </div>
    }
    <span class="lots-ready">{words.lots(parcel.lots)}</span>
  </div>
}

// The months of a stage that are off the left of the board. Its name is centered in the rest.
fn hidden_months(parcel: Parcel, stage: Stage, axis: Axis) -> Int {
  (axis.first - parcel.schedule.start_of(stage)).clamp(0, parcel.schedule.work(stage).months)
}

fn describe(parcel: Parcel, stage: Stage) -> Text {
  work = parcel.schedule.work(stage)
  from = month_text(parcel.schedule.start_of(stage))
  "{stage.label}: {words.months(work.months)} from {from}, {words.dollars(work.cost)}"
}
