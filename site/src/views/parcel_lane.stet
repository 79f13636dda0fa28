// One parcel on the board: its stages as a bar, with its contract's dates pinned above them. Each
// later phase is a row further down, so that there's room for its lots however short it is.
import page
import ../rules/calendar { month_text }
import ../rules/parcel { Grip, Parcel }
import ../rules/schedule { Schedule, Span, Step }
import ../state/clock
import ../state/drag
import ../state/plan
import ../state/selection
import ./axis { Axis, share }
import ./contract_marks { ContractMarks }
import ./shades { shade_of }
import ./words

pub view ParcelLane(parcel: Parcel, axis: Axis) {
  <div
    class="lane parcel"
    id="parcel-{parcel.id}"
    class.selected={selection.parcel_id == parcel.id}
    class.abandoned={parcel.is_abandoned()}
    style.--rows={row_of(parcel.schedule, parcel.schedule.phases.size - 1, axis) + 1}
  >
    <div class="lane-label">
      <button class="plain name" on.click={selection.select(parcel.id)}>{parcel.name}</button>
      <small>"{words.lots(parcel.schedule.lots())} · {words.status(parcel, clock.now)}"</small>
    </div>
    <div class="track">
      if drag.compared is some(before) and before.id == parcel.id {
        <span
          class="was"
          style.left="{axis.at(before.schedule.start)}%"
          style.width="{axis.width(before.schedule.ready() - before.schedule.start)}%"
        ></span>
      }
      <Bar parcel={parcel} axis={axis}/>
      <ContractMarks parcel={parcel} axis={axis}/>
    </div>
  </div>
}

view Bar(parcel: Parcel, axis: Axis) {
  live length = parcel.schedule.ready() - parcel.schedule.start

  fn grab(grip: Grip, event: PointerEvent) {
    track = page.rect(".ruler .track") else return
    drag.begin(parcel.id, grip, event, track.width / F64(axis.end - axis.first))
  }

  fn nudge(event: KeyEvent) {
    months = match event.key {
      "ArrowLeft" => -1
      "ArrowRight" => 1
      else => return
    }

    if not event.repeat { plan.end_hold() }

    // With a modifier, an arrow is one of the browser's shortcuts, such as Back.
    if event.alt or event.ctrl or event.meta or event.shift { return }
    event.prevent_default()
    plan.nudge(parcel.id, months)
  }

  <div
    class="bar"
    class.phased={parcel.schedule.phases.size > 1}
    class.held={drag.held?.id == parcel.id}
    role="slider"
    tabindex="0"
    aria-label="Move {parcel.name}"
    aria-valuenow={max(0, parcel.schedule.ready() - clock.now)}
    aria-valuetext="Lots ready {ready_months(parcel.schedule)}"
    aria-readonly={not parcel.is_open(clock.now)}
    style.left="{axis.at(parcel.schedule.start)}%"
    style.width="{axis.width(@length)}%"
    on.pointerdown={grab(:whole, event)}
    on.pointermove={drag.follow(event)}
    on.click={drag.click(parcel.id)}
    on.keydown={nudge(event)}
    on.blur={plan.end_hold()}
  >
    for i, step in parcel.schedule.steps() key i {
      span = parcel.schedule.span(step)
      row = match step {
        :stage(_) => 0
        :wait(at) | :phase(at) => row_of(parcel.schedule, at, axis)
      }

      <div
        class="stage stage-{shade_of(step)}"
        class.supplied={step is :phase(at) and parcel.supplies(at)}
        style.--row={row}
        style.width="{share(span.months(), @length)}%"
        style.padding-left="{share(hidden_months(span, axis), @length)}%"
        data-tip={describe(parcel.schedule, step)}
      >
        <span class="stage-name">
          if step is :wait(_) { {words.waiting} } else { {words.step_name(parcel.schedule, step)} }
        </span>
        if step is :phase(at) and parcel.schedule.phases.size > 1 {
          <span class="phase-number">"{at + 1}"</span>
        }
        if not parcel.is_abandoned() and parcel.schedule.can_move_end(step, clock.now) {
          // This hears the press before the bar does, so its grip is the one that's held.
          <span class="handle" on.pointerdown={grab(:end_of(step), event)}></span>
        }
      </div>
    }
    for at, phase in parcel.schedule.phases {
      if is_bygone(parcel.schedule, at, axis) { continue }
      ready = parcel.schedule.phase_ready(at)
      <span
        class="lots-ready"
        class.supplied={parcel.supplies(at)}
        style.--row={row_of(parcel.schedule, at, axis)}
        style.left="{share(ready - parcel.schedule.start, @length)}%"
      >
        {words.lots(phase.lots)}
      </span>
    }
  </div>
}

// Whether a phase ended off the left of the board, and leaves its row to the next one.
fn is_bygone(schedule: Schedule, at: Int, axis: Axis) -> Bool {
  at < schedule.phases.size - 1 and schedule.phase_ready(at) < axis.first
}

fn row_of(schedule: Schedule, at: Int, axis: Axis) -> Int {
  var row = 0
  for earlier in 0..at {
    if not is_bygone(schedule, earlier, axis) { row += 1 }
  }

  row
}

fn ready_months(schedule: Schedule) -> Text {
  List.filled_by(schedule.phases.size, at => month_text(schedule.phase_ready(at))).join(", ")
}

// The months of a step that are off the left of the board. Its name is centered in the rest.
fn hidden_months(span: Span, axis: Axis) -> Int {
  (axis.first - span.first).clamp(0, span.months())
}

fn describe(schedule: Schedule, step: Step) -> Text {
  span = schedule.span(step)
  cost = match step {
    :stage(stage) => words.dollars(schedule.work(stage).cost)
    :wait(_) => "with nothing to pay"
    :phase(at) => words.dollars(schedule.phases[at].work.cost)
  }

  name = words.step_name(schedule, step)
  "{name}: {words.months(span.months())} from {month_text(span.first)}, {cost}"
}
