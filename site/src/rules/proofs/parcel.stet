// The lemmas behind the claims about a parcel's lots.
part of parcel

proof fn kept_phases_add_up(parcel: Parcel, day: time.Date, count: Int) {
  require 0 <= count <= parcel.schedule.phases.size
  claim if parcel.abandoned_on == day {
    range_list(0, count).sum(at => parcel.lots_from_phase(at, 0, parcel.schedule.ready()))
      == parcel.schedule.phases[..min(count, parcel.phases_kept_on(day))].sum(phase => phase.lots)
  }

  if count > 0 { kept_phases_add_up(parcel, day, count - 1) }
}

proof fn finished_phases_supply_the_same(after: Parcel, before: Parcel, now: Month, month: Month) {
  require after.schedule.keeps_finished_phases(before.schedule, now) and month <= now
  require after.abandoned_on is none and before.abandoned_on is none
  claim after.lots_supplied(0, month) == before.lots_supplied(0, month)

  sum_same(
    range_list(0, before.schedule.phases.size),
    at => after.lots_from_phase(at, 0, month),
    at => before.lots_from_phase(at, 0, month),
  )
}
