// All that's known about one parcel, with the buttons that change it.
import icons { Icon }
import ../rules/calendar { day_text, month_text }
import ../rules/deadlines { deadlines_of }
import ../rules/parcel { Parcel }
import ../rules/schedule { Step }
import ../state/clock
import ../state/editor
import ../state/plan
import ../state/selection
import ./abandon_controls { AbandonControls }
import ./exit_figures { ExitFigures }
import ./shades { shade_of }
import ./waiting_chart { WaitingChart }
import ./words

pub view ParcelDetails(parcel: Parcel) {
  <header>
    <div>
      <h2>{parcel.name}</h2>
      <p class="muted summary">
        "{words.lots(parcel.schedule.lots())} for {words.dollars(parcel.contract.price)} · {words.status(parcel, clock.now)}"
      </p>
    </div>
    <button class="small" on.click={editor.edit_parcel(parcel.id)}>"Edit"</button>
    <button class="ghost icon small" aria-label="Close details" on.click={selection.clear()}>
      <Icon name={icons.x}/>
    </button>
  </header>
  <section><Leaving parcel={parcel}/></section>
  <section>
    <h3>"Stages"</h3>
    <ul>
      for i, step in parcel.schedule.steps() key i {
        <StepRow parcel={parcel} step={step}/>
        if step is :phase(at) { <PhaseLots parcel={parcel} at={at}/> }
      }
    </ul>
  </section>
  <section>
    <h3>"Contract dates"</h3>
    <ul>
      for i, deadline in deadlines_of(parcel) key i {
        <li class="contract-date" class.muted={deadline.has_passed(clock.today)}>
          <time>{day_text(deadline.day)}</time>
          <span class="grow">{deadline.kind.label}</span>
          <b>{words.dollars(deadline.amount)}</b>
        </li>
      }
    </ul>
  </section>
  if parcel.is_open(clock.now) {
    <section>
      <h3>"If you walk away later"</h3>
      <WaitingChart parcel={parcel}/>
    </section>
  }
}

view Leaving(parcel: Parcel) {
  if parcel.abandoned_on is some(day) {
    <h3>"Abandoned on {day_text(day)}"</h3>
    <ExitFigures parcel={parcel} day={day}/>
    // This is away from where Abandon was, so that a double click doesn't press both.
    <button class="small restore" on.click={plan.restore(parcel.id)}>"Restore"</button>
  } else if parcel.is_open(clock.now) {
    <AbandonControls parcel={parcel}/>
  } else {
    <p>
      "Its lots have been ready since {month_text(parcel.schedule.ready())}, so they're part of the town's finished lots."
    </p>
  }
}

// Whether a press of − or + would change anything.
fn would_move(parcel: Parcel, step: Step, months: Int) -> Bool {
  var moved = copy parcel
  moved.delay(:end_of(step), months, clock.now)
  moved != parcel
}

view StepRow(parcel: Parcel, step: Step) {
  name = words.step_name(parcel.schedule, step)
  span = parcel.schedule.span(step)

  <li class="stage-row">
    <span class="swatch stage-{shade_of(step)}"></span>
    <span class="grow">{name}</span>
    if span.months() > 0 { <small class="muted">"to {month_text(span.end - 1)}"</small> }
    <button
      class="ghost icon small"
      aria-label="Shorten {name}"
      disabled={not would_move(parcel, step, -1)}
      on.click={plan.delay(parcel.id, :end_of(step), -1)}
    >
      <Icon name={icons.minus}/>
    </button>
    <b class="length">"{span.months()} mo"</b>
    <button
      class="ghost icon small"
      aria-label="Lengthen {name}"
      disabled={not would_move(parcel, step, 1)}
      on.click={plan.delay(parcel.id, :end_of(step), 1)}
    >
      <Icon name={icons.plus}/>
    </button>
  </li>
}

view PhaseLots(parcel: Parcel, at: Int) {
  lots = words.lots(parcel.schedule.phases[at].lots)
  ready = month_text(parcel.schedule.phase_ready(at))

  <li class="phase-lots" class.muted={not parcel.supplies(at)}>
    if parcel.supplies(at) {
      "{lots}, ready {ready}"
    } else {
      "{lots} given up, planned for {ready}"
    }
  </li>
}
