// When a parcel can be abandoned, and which of its phases the town then keeps. What that loses is
// in loss.stet.
part of parcel

// Why a day can't be the one on which a parcel was abandoned. `at` is the latest finished phase.
pub type Refusal = after_today | before_finished_phase(at: Int)

// Whether a phase is finished today, and wasn't yet on the earlier day.
spec fn Parcel.has_finished_a_phase(self, since: Day, today: Day) -> Bool {
  any at in 0..@schedule.phases.size {
    month_of(since) < @schedule.phase_ready(at) <= month_of(today)
  }
}

pub fn Parcel.refusal_of(self, day: Day, today: Day) -> Refusal? {
  claim (result == some(:after_today)) == (today < day)
  claim if @is_open(month_of(today)) {
    (result is none) == (day <= today and not @has_finished_a_phase(day, today))
  }

  // The month in which that phase was ready is the earliest that's taken.
  claim if @is_open(month_of(today)) and result is some(:before_finished_phase(at)) {
    0 <= at < @schedule.phases.size - 1
      and month_of(day) < @schedule.phase_ready(at) <= month_of(today)
      and month_of(today) < @schedule.phase_ready(at + 1)
  }

  if today < day { return :after_today }
  finished = @phases_kept_on(today)
  if @phases_kept_on(day) < finished { return :before_finished_phase(finished - 1) }
  none
}

// A parcel can be abandoned once, and only until its last phase ends. The day may be an earlier
// one, unless that would give up a phase that has been finished since.
pub spec fn Parcel.can_be_abandoned(self, day: Day, today: Day) -> Bool {
  has_work_left = month_of(today) < @schedule.ready()
  @abandoned_on is none and has_work_left and day <= today and not @has_finished_a_phase(day, today)
}

pub spec fn Parcel.as_abandoned(self, day: Day, today: Day) -> Parcel {
  if @can_be_abandoned(day, today) { Parcel { ..self, abandoned_on: day } } else { self }
}

pub fn Parcel.abandon(edit self, day: Day, today: Day) {
  claim self == (old self).as_abandoned(day, today)
  claim identical(self, Parcel { ..old self, abandoned_on: @abandoned_on })

  // Today is never refused.
  claim if day == today and (old self).is_open(month_of(today)) { @abandoned_on == today }

  // Abandoning it again can't move the day, and so can't add to the loss.
  claim if (old self).is_abandoned() { identical(self, old self) }

  // The town keeps every lot that's finished today, whatever the day.
  claim every month in 0..=month_of(today) {
    @lots_supplied(0, month) == (old self).lots_supplied(0, month)
  }

  // No day gives up a phase that's finished today, or leaves any of its cost out of the loss.
  claim if not (old self).is_abandoned() and @abandoned_on is some(recorded) {
    recorded <= today and every at, phase in @schedule.phases {
      if @schedule.phase_ready(at) <= month_of(today) {
        not @is_given_up(at)
          and @schedule.phase_due_before(at, month_of(recorded)) == phase.work.cost
      }
    }
  }

  // The town gets no more lots.
  claim if (old self).can_be_abandoned(day, today) {
    @lots_supplied(month_of(today), @schedule.ready()) == 0
  }

  if @is_open(month_of(today)) and @refusal_of(day, today) is none { @abandoned_on = day }
}

// Telling the board late leaves a parcel just as telling it on the day would have, with that day's
// loss and refund.
pub proof fn telling_late_changes_nothing(parcel: Parcel, day: Day, today: Day) {
  require parcel.can_be_abandoned(day, today)

  spec abandoned = parcel.as_abandoned(day, today)
  claim abandoned.abandoned_on == day and abandoned == parcel.as_abandoned(day, day)
  claim abandoned.loss_on(day) == parcel.loss_on(day)
  claim abandoned.refund_on(day) == parcel.refund_on(day)
}

// Abandoning keeps the phases that were ready in or before that month, but never the last.
pub spec fn Parcel.is_given_up(self, at: Int) -> Bool {
  @abandoned_on is some(day)
    and (at == @schedule.phases.size - 1 or month_of(day) < @schedule.phase_ready(at))
}

// How many phases walking away on this day keeps. They're the first ones.
pub fn Parcel.phases_kept_on(self, day: time.Date) -> Int {
  claim 0 <= result < @schedule.phases.size
  claim every at in 0..@schedule.phases.size - 1 {
    (at < result) == (@schedule.phase_ready(at) <= month_of(day))
  }

  claim never panics
  claim terminates

  var kept = 0
  while kept < @schedule.phases.size - 1 and @schedule.phase_ready(kept) <= month_of(day) {
    kept += 1
  }

  kept
}

// The finished lots that walking away keeps, and how much of the loss went into them.
pub data Kept { lots: Int, cost: Int }

pub fn Parcel.kept_on(self, day: time.Date) -> Kept? {
  // That's their phases' cost, and their share by lots of all that came before site work.
  spec finished = @schedule.phases[..@phases_kept_on(day)]
  spec shared = @contract.price + @schedule.stages.sum(work => work.cost)
  claim (result is none) == finished.is_empty()
  claim if result is some(kept) {
    kept.lots == finished.sum(phase => phase.lots)
      and kept.cost
        == finished.sum(phase => phase.work.cost) + shared * kept.lots / @schedule.lots()
  }

  // They're the lots that the town keeps, and no more went into them than was lost.
  claim if @abandoned_on == day {
    (result?.lots else 0) == @lots_supplied(0, @schedule.ready())
  }

  claim if result is some(kept) { 0 <= kept.cost <= @loss_on(day) }

  phases = @schedule.phases[..@phases_kept_on(day)]
  proof kept_phases_add_up(self, day, @schedule.phases.size)
  if phases.is_empty() { return none }
  lots = phases.sum(phase => phase.lots)
  for_land = @contract.price + @schedule.stages.sum(work => work.cost)
  prove 0 < lots <= @schedule.lots()
  prove 0 <= for_land * lots / @schedule.lots() <= for_land
  prove @has_closed(day)
  proof finished_phases_are_paid_for(@schedule, phases.size, month_of(day))
  Kept { lots, cost: phases.sum(phase => phase.work.cost) + for_land * lots / @schedule.lots() }
}
