import ./examples { month, orchard }

type Few = Int where 1 <= it <= 8

// The drag is made first, so that the stage may already be off its budget.
test "typing a length for a stage that has begun is the same as dragging its end" (
  stage: Stage,
  dragged: Few,
  typed: Few,
  elapsed: Few,
) {
  var parcel = orchard()
  parcel.delay(:end_of(stage), dragged - parcel.schedule.work(stage).months, month("2026-12"))
  now = parcel.schedule.start_of(stage) + min(elapsed, dragged - 1)
  if now == parcel.schedule.start_of(stage) { return }

  var by_drag = copy parcel, entry = entry_for(parcel)
  by_drag.delay(:end_of(stage), typed - dragged, now)
  entry.stages[Int(stage)].months = by_drag.schedule.work(stage).months
  expect entry.parcel(parcel.id, parcel, now) == by_drag
}
