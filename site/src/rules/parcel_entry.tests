import ./examples { month, orchard }
import ./schedule { Step }

type Few = Int where 1 <= it <= 8

// The drag is made first, so that the stage may already be off its budget. With no stage, it's the
// site work.
test "typing a length for a stage that has begun is the same as dragging its end" (
  stage: Stage?,
  dragged: Few,
  typed: Few,
  elapsed: Few,
) {
  step = stage.map(it => Step.stage(it)) else :phase(0)
  var parcel = orchard()
  parcel.delay(:end_of(step), dragged - parcel.schedule.span(step).months(), month("2026-12"))
  now = parcel.schedule.span(step).first + min(elapsed, dragged - 1)
  if now == parcel.schedule.span(step).first { return }

  var by_drag = copy parcel, entry = entry_for(parcel)
  by_drag.delay(:end_of(step), typed - dragged, now)
  edit work = if stage is some(it) { entry.stages[Int(it)] } else { entry.phases[0].work }
  work.months = by_drag.schedule.span(step).months()
  expect entry.parcel(parcel.id, parcel, now) == by_drag
}
