// Lots count as available only after their site work ends, and each arrives once. Selling each once
// is in supply.stet.
part of parcel

// Whether a phase's lots go to the town.
pub fn Parcel.supplies(self, at: Int) -> Bool {
  require 0 <= at < @schedule.phases.size
  claim result == not @is_given_up(at)

  day = @abandoned_on else return true
  at < @phases_kept_on(day)
}

// The lots that a phase gives its town after one month, and in or before another.
pub spec fn Parcel.lots_from_phase(self, at: Int, after: Int, month: Int) -> Int {
  is_supplied = not @is_given_up(at) and after < @schedule.phase_ready(at) <= month
  if is_supplied { @schedule.phases[at].lots } else { 0 }
}

pub spec fn Parcel.lots_supplied(self, after: Int, month: Int) -> Int {
  range_list(0, @schedule.phases.size).sum(at => @lots_from_phase(at, after, month))
}

// However long a town waits, it gets no lot twice, and none before the first phase's work ends.
pub proof fn no_lot_arrives_twice(parcel: Parcel, after: Month, month: Month) {
  claim 0 <= parcel.lots_supplied(after, month) <= parcel.schedule.lots()
  claim if month < parcel.schedule.phase_ready(0) { parcel.lots_supplied(after, month) == 0 }
}

pub fn Parcel.lots_arriving(self, month: Month) -> Int {
  claim 0 <= result == @lots_supplied(month - 1, month)

  var lots = 0, ready = @schedule.end_of(:purchase)
  for at, phase in @schedule.phases {
    invariant ready
      == @schedule.end_of(:purchase) + @schedule.phases[..at].sum(it => it.wait + it.work.months)
    invariant 0 <= lots == range_list(0, at).sum(i => @lots_from_phase(i, month - 1, month))

    ready += phase.wait + phase.work.months
    if ready == month and @supplies(at) { lots += phase.lots }
  }

  lots
}
