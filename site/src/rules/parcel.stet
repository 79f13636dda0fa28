// One land deal, and what it would cost to walk away from it.
import json { Json }
import time
import ./calendar { Day, EnteredMonth, Month, last_day_of, month_of }
import ./contract { Contract }
import ./parcel_v1 { ParcelV1 }
import ./schedule { Schedule, Step, finished_phases_are_paid_for, spending_only_grows }

part proofs/parcel

pub type Name = Text where not it.is_blank() and it.size <= 120, "Give a short name."

pub data Parcel {
  key id: Int,
  town_id: Int,
  name: Name,
  schedule: Schedule,
  contract: Contract,
  abandoned_on: Day? = none,
}

pub Parcel is Json {
  version = 2
  fn upgrade(take saved: ParcelV1) -> Parcel { saved.as_one_phase() }
}

pub fn Parcel.is_active(self) -> Bool { @abandoned_on is none }

// Whether there's work left, which could be delayed or abandoned.
pub fn Parcel.is_open(self, now: Month) -> Bool { @is_active() and now < @schedule.ready() }

// Abandoning keeps the phases that were ready in or before that month, but never the last.
pub spec fn Parcel.is_given_up(self, at: Int) -> Bool {
  @abandoned_on is some(day)
    and (at == @schedule.phases.size - 1 or month_of(day) < @schedule.phase_ready(at))
}

// How many phases walking away on this day keeps. They're the first ones.
pub fn Parcel.phases_kept_on(self, day: time.Date) -> Int {
  claim 0 <= result < @schedule.phases.size
  claim every at in 0..@schedule.phases.size - 1 {
    (at < result) == (@schedule.phase_ready(at) <= month_of(day))
  }

  claim never panics
  claim terminates

  var kept = 0
  while kept < @schedule.phases.size - 1 and @schedule.phase_ready(kept) <= month_of(day) {
    kept += 1
  }

  kept
}

// Whether a phase's lots go to the town.
pub fn Parcel.supplies(self, at: Int) -> Bool {
  require 0 <= at < @schedule.phases.size
  claim result == not @is_given_up(at)

  day = @abandoned_on else return true
  at < @phases_kept_on(day)
}

// The lots that a phase gives its town after one month, and in or before another.
pub spec fn Parcel.lots_from_phase(self, at: Int, after: Int, month: Int) -> Int {
  is_supplied = not @is_given_up(at) and after < @schedule.phase_ready(at) <= month
  if is_supplied { @schedule.phases[at].lots } else { 0 }
}

pub spec fn Parcel.lots_supplied(self, after: Int, month: Int) -> Int {
  range_list(0, @schedule.phases.size).sum(at => @lots_from_phase(at, after, month))
}

// However long a town waits, it gets no lot twice, and none before the first phase's work ends.
pub proof fn no_lot_arrives_twice(parcel: Parcel, after: Month, month: Month) {
  claim 0 <= parcel.lots_supplied(after, month) <= parcel.schedule.lots()
  claim if month < parcel.schedule.phase_ready(0) { parcel.lots_supplied(after, month) == 0 }
}

pub fn Parcel.lots_arriving(self, month: Month) -> Int {
  claim 0 <= result == @lots_supplied(month - 1, month)

  var lots = 0, ready = @schedule.end_of(:purchase)
  for at, phase in @schedule.phases {
    invariant ready
      == @schedule.end_of(:purchase) + @schedule.phases[..at].sum(it => it.wait + it.work.months)
    invariant 0 <= lots == range_list(0, at).sum(i => @lots_from_phase(i, month - 1, month))

    ready += phase.wait + phase.work.months
    if ready == month and @supplies(at) { lots += phase.lots }
  }

  lots
}

// The purchase closes at the end of this month.
pub fn Parcel.closing(self) -> Month {
  claim @schedule.step_in(result) == some(:stage(:purchase))
  claim @schedule.step_in(result + 1) == some(:phase(0))

  @schedule.end_of(:purchase) - 1
}

pub fn Parcel.has_closed(self, day: time.Date) -> Bool {
  // The land is bought by the first day of site work, and not before.
  claim result == (month_of(day) >= @schedule.phase_start(0))

  @closing() < month_of(day)
}

// How far the planned closing is past the month of the contract's deadline.
pub fn Parcel.months_late(self) -> Int { max(0, @closing() - month_of(@contract.close_by)) }

pub fn Parcel.will_close_late(self, today: time.Date) -> Bool {
  spec closing_day = last_day_of(@closing())
  spec last_allowed = last_day_of(month_of(@contract.close_by))
  claim result == (@abandoned_on is none and today <= closing_day and last_allowed < closing_day)

  @is_active() and not @has_closed(today) and @months_late() > 0
}

// All the cash that has gone out by this day, if the deal is still on.
pub fn Parcel.paid_by(self, day: time.Date) -> Int {
  spec due = @contract.deposits.filter(deposit => deposit.due <= day)
  claim result - @schedule.spent_before(month_of(day))
    == if @has_closed(day) { @contract.price } else { due.sum(deposit => deposit.amount) }

  for_land = if @has_closed(day) { @contract.price } else { @contract.paid_on(day) }
  for_land + @schedule.spent_before(month_of(day))
}

// What becomes of the money that has been paid, if the deal is abandoned.
pub data Exit { forfeited: Int, spent: Int, refunded: Int }

pub fn Exit.lost(self) -> Int { @forfeited + @spent }

// The loss is exactly the deposits that have become nonrefundable, plus the money spent. Once the
// land is bought that's its whole price, in which the deposits are counted once.
pub spec fn Parcel.loss_on(self, day: time.Date) -> Int {
  work = @schedule.due_before(month_of(day))
  if @has_closed(day) { return @contract.price + work }
  nonrefundable = @contract.deposits.filter(deposit => deposit.nonrefundable_from <= day)
  nonrefundable.sum(deposit => deposit.amount) + work
}

pub spec fn Parcel.refund_on(self, day: time.Date) -> Int {
  if @has_closed(day) { return 0 }
  refundable = @contract.deposits.filter(deposit => deposit.due <= day < deposit.nonrefundable_from)
  refundable.sum(deposit => deposit.amount)
}

pub fn Parcel.exit_on(self, day: time.Date) -> Exit {
  claim result.lost() == @loss_on(day) and result.refunded == @refund_on(day)

  // Deposits stop turning nonrefundable when the land is bought.
  spec last = if @has_closed(day) { last_day_of(@closing()) } else { day }
  spec nonrefundable = @contract.deposits.filter(deposit => deposit.nonrefundable_from <= last)
  claim result.forfeited == nonrefundable.sum(deposit => deposit.amount)

  // Nobody loses money that they never paid, and no dollar that they did pay goes missing.
  claim result.forfeited >= 0 and result.spent >= 0 and result.refunded >= 0
  claim result.lost() + result.refunded == @paid_by(day)

  spent = @schedule.spent_before(month_of(day))
  if @has_closed(day) {
    forfeited = @contract.nonrefundable_on(last_day_of(@closing()))
    return Exit { forfeited, spent: spent + @contract.price - forfeited, refunded: 0 }
  }

  forfeited = @contract.nonrefundable_on(day)
  Exit { forfeited, spent, refunded: @contract.paid_on(day) - forfeited }
}

// The finished lots that walking away keeps, and how much of the loss went into them.
pub data Kept { lots: Int, cost: Int }

pub fn Parcel.kept_on(self, day: time.Date) -> Kept? {
  // That's their phases' cost, and their share by lots of all that came before site work.
  spec finished = @schedule.phases[..@phases_kept_on(day)]
  spec shared = @contract.price + @schedule.stages.sum(work => work.cost)
  claim (result is none) == finished.is_empty()
  claim if result is some(kept) {
    kept.lots == finished.sum(phase => phase.lots)
      and kept.cost
        == finished.sum(phase => phase.work.cost) + shared * kept.lots / @schedule.lots()
  }

  // They're the lots that the town keeps, and no more went into them than was lost.
  claim if @abandoned_on == day {
    (result?.lots else 0) == @lots_supplied(0, @schedule.ready())
  }

  claim if result is some(kept) { 0 <= kept.cost <= @loss_on(day) }

  phases = @schedule.phases[..@phases_kept_on(day)]
  proof kept_phases_add_up(self, day, @schedule.phases.size)
  if phases.is_empty() { return none }
  lots = phases.sum(phase => phase.lots)
  for_land = @contract.price + @schedule.stages.sum(work => work.cost)
  prove 0 < lots <= @schedule.lots()
  prove 0 <= for_land * lots / @schedule.lots() <= for_land
  prove @has_closed(day)
  proof finished_phases_are_paid_for(@schedule, phases.size, month_of(day))
  Kept { lots, cost: phases.sum(phase => phase.work.cost) + for_land * lots / @schedule.lots() }
}

// Money that's lost on one day is never won back by waiting.
pub proof fn waiting_never_lowers_the_loss(parcel: Parcel, earlier: Day, later: Day) {
  require earlier <= later
  claim parcel.exit_on(earlier).lost() <= parcel.exit_on(later).lost()

  spending_only_grows(parcel.schedule, month_of(earlier), month_of(later))
}

// What a drag does. It moves all the work that's left, or the end of one step.
pub type Grip = whole | end_of(Step)

// Whether this is `before` after a drag. An abandoned parcel doesn't move.
pub spec fn Parcel.is_delayed(self, before: Parcel, grip: Grip, months: Int, now: Month) -> Bool {
  if before.abandoned_on is not none { return self == before }
  self == Parcel { ..before, schedule: @schedule } and match grip {
    :whole => @schedule.is_shifted(before.schedule, months, now)
    :end_of(step) => @schedule.is_stretched(before.schedule, step, months, now)
  }
}

pub fn Parcel.delay(edit self, grip: Grip, months: Int, now: EnteredMonth) {
  claim @is_delayed(old self, grip, months, now)

  // A delay never shifts a contractual deadline, or changes anything else but the schedule.
  claim identical(self, Parcel { ..old self, schedule: @schedule })

  // The lots move the way that they were dragged, and no further.
  claim min(0, months) <= @schedule.ready() - (old @schedule).ready() <= max(0, months)

  // It can't unspend money, or undo a purchase.
  claim every month in 0..=now { @schedule.has_same_past(old @schedule, month) }

  // What walking away would lose today, or would have lost before, stays the same.
  claim every day: Day {
    if month_of(day) <= now {
      @loss_on(day) == (old self).loss_on(day) and @refund_on(day) == (old self).refund_on(day)
    }
  }

  // Lots that were finished stay so, and no drag can hurry others into this month.
  claim every month in 0..=now {
    (@schedule.ready() <= month) == ((old @schedule).ready() <= month)
  }

  // That goes for each phase, and one that's finished keeps its dates and its cost.
  claim every month in 0..=now {
    @lots_supplied(0, month) == (old self).lots_supplied(0, month)
  }

  claim @schedule.keeps_finished_phases(old @schedule, now)

  if not @is_active() { return }
  match grip {
    :whole => @schedule.shift(months, now)
    :end_of(step) => @schedule.stretch(step, months, now)
  }

  prove every month in 0..=now {
    @lots_supplied(0, month) == (old self).lots_supplied(0, month)
  } by {
    finished_phases_supply_the_same(self, old self, now, month)
  }
}

// Why a day can't be the one on which a parcel was abandoned. `at` is the latest finished phase.
pub type Refusal = after_today | before_finished_phase(at: Int)

// Whether a phase is finished today, and wasn't yet on the earlier day.
spec fn Parcel.has_finished_a_phase(self, since: Day, today: Day) -> Bool {
  any at in 0..@schedule.phases.size {
    month_of(since) < @schedule.phase_ready(at) <= month_of(today)
  }
}

pub fn Parcel.refusal_of(self, day: Day, today: Day) -> Refusal? {
  claim (result == some(:after_today)) == (today < day)
  claim if @is_open(month_of(today)) {
    (result is none) == (day <= today and not @has_finished_a_phase(day, today))
  }

  // The month in which that phase was ready is the earliest that's taken.
  claim if @is_open(month_of(today)) and result is some(:before_finished_phase(at)) {
    0 <= at < @schedule.phases.size - 1
      and month_of(day) < @schedule.phase_ready(at) <= month_of(today)
      and month_of(today) < @schedule.phase_ready(at + 1)
  }

  if today < day { return :after_today }
  finished = @phases_kept_on(today)
  if @phases_kept_on(day) < finished { return :before_finished_phase(finished - 1) }
  none
}

// A parcel can be abandoned once, and only until its last phase ends. The day may be an earlier
// one, unless that would give up a phase that has been finished since.
pub spec fn Parcel.can_be_abandoned(self, day: Day, today: Day) -> Bool {
  has_work_left = month_of(today) < @schedule.ready()
  @abandoned_on is none and has_work_left and day <= today and not @has_finished_a_phase(day, today)
}

pub spec fn Parcel.as_abandoned(self, day: Day, today: Day) -> Parcel {
  if @can_be_abandoned(day, today) { Parcel { ..self, abandoned_on: day } } else { self }
}

pub fn Parcel.abandon(edit self, day: Day, today: Day) {
  claim self == (old self).as_abandoned(day, today)
  claim identical(self, Parcel { ..old self, abandoned_on: @abandoned_on })

  // Today is never refused.
  claim if day == today and (old self).is_open(month_of(today)) { @abandoned_on == today }

  // Abandoning it again can't move the day, and so can't add to the loss.
  claim (old self).is_active() or identical(self, old self)

  // The town keeps every lot that's finished today, whatever the day.
  claim every month in 0..=month_of(today) {
    @lots_supplied(0, month) == (old self).lots_supplied(0, month)
  }

  // No day gives up a phase that's finished today, or leaves any of its cost out of the loss.
  claim if (old self).is_active() and @abandoned_on is some(recorded) {
    recorded <= today and every at, phase in @schedule.phases {
      if @schedule.phase_ready(at) <= month_of(today) {
        not @is_given_up(at)
          and @schedule.phase_due_before(at, month_of(recorded)) == phase.work.cost
      }
    }
  }

  // The town gets no more lots.
  claim if (old self).can_be_abandoned(day, today) {
    @lots_supplied(month_of(today), @schedule.ready()) == 0
  }

  if @is_open(month_of(today)) and @refusal_of(day, today) is none { @abandoned_on = day }
}

// Telling the board late leaves a parcel just as telling it on the day would have, with that day's
// loss and refund.
pub proof fn telling_late_changes_nothing(parcel: Parcel, day: Day, today: Day) {
  require parcel.can_be_abandoned(day, today)

  spec abandoned = parcel.as_abandoned(day, today)
  claim abandoned.abandoned_on == day and abandoned == parcel.as_abandoned(day, day)
  claim abandoned.loss_on(day) == parcel.loss_on(day)
  claim abandoned.refund_on(day) == parcel.refund_on(day)
}
