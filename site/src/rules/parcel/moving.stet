// A delay never shifts a contractual deadline, so it can make the closing late.
part of parcel

// What a drag does. It moves all the work that's left, or the end of one step.
pub type Grip = whole | end_of(Step)

// Whether this is `before` after a drag. An abandoned parcel doesn't move.
pub spec fn Parcel.is_delayed(self, before: Parcel, grip: Grip, months: Int, now: Month) -> Bool {
  if before.abandoned_on is not none { return self == before }
  self == Parcel { ..before, schedule: @schedule } and match grip {
    :whole => @schedule.is_shifted(before.schedule, months, now)
    :end_of(step) => @schedule.is_stretched(before.schedule, step, months, now)
  }
}

pub fn Parcel.delay(edit self, grip: Grip, months: Int, now: EnteredMonth) {
  claim @is_delayed(old self, grip, months, now)

  // A delay never shifts a contractual deadline, or changes anything else but the schedule.
  claim identical(self, Parcel { ..old self, schedule: @schedule })

  // The lots move the way that they were dragged, and no further.
  claim min(0, months) <= @schedule.ready() - (old @schedule).ready() <= max(0, months)

  // It can't unspend money, or undo a purchase.
  claim every month in 0..=now { @schedule.has_same_past(old @schedule, month) }

  // What walking away would lose today, or would have lost before, stays the same.
  claim every day: Day {
    if month_of(day) <= now {
      @loss_on(day) == (old self).loss_on(day) and @refund_on(day) == (old self).refund_on(day)
    }
  }

  // Lots that were finished stay so, and no drag can hurry others into this month.
  claim every month in 0..=now {
    (@schedule.ready() <= month) == ((old @schedule).ready() <= month)
  }

  // That goes for each phase, and one that's finished keeps its dates and its cost.
  claim every month in 0..=now {
    @lots_supplied(0, month) == (old self).lots_supplied(0, month)
  }

  claim @schedule.keeps_finished_phases(old @schedule, now)

  if @is_abandoned() { return }
  match grip {
    :whole => @schedule.shift(months, now)
    :end_of(step) => @schedule.stretch(step, months, now)
  }

  prove every month in 0..=now {
    @lots_supplied(0, month) == (old self).lots_supplied(0, month)
  } by {
    finished_phases_supply_the_same(self, old self, now, month)
  }
}

// How far the planned closing is past the month of the contract's deadline.
pub fn Parcel.months_late(self) -> Int { max(0, @closing() - month_of(@contract.close_by)) }

pub fn Parcel.will_close_late(self, today: time.Date) -> Bool {
  spec closing_day = last_day_of(@closing())
  spec last_allowed = last_day_of(month_of(@contract.close_by))
  claim result == (@abandoned_on is none and today <= closing_day and last_allowed < closing_day)

  not @is_abandoned() and not @has_closed(today) and @months_late() > 0
}
