// When a parcel's stages happen, and what their work costs. A schedule knows nothing of the
// contract, so nothing here can move a contractual date.
import ./calendar { EnteredMonth, Month, last_month }
import ./money { Dollars }

pub table Stage | label: Str {
  offer         | "Offer"
  investigation | "Investigation"
  permits       | "Permits"
  purchase      | "Purchase"
  site_work     | "Site work"
}

pub const max_stage_months = 120

pub type Length = Int where 1 <= it <= max_stage_months, "Give 1 to 120 months."

// One stage's work on one parcel. It was budgeted over `planned` months, and now takes `months`.
pub data Work { planned: Length, months: Length, cost: Dollars }

// The cost is paid in equal parts at the end of each planned month, so a delay adds nothing and
// takes back nothing. A stage that finishes early pays the rest as it ends.
spec fn Work.due_after(self, elapsed: Int) -> Int {
  parts_paid = if elapsed >= @months { @planned } else { elapsed.clamp(0, @planned) }
  @cost * parts_paid / @planned
}

fn Work.spent_after(self, elapsed: Int) -> Int {
  claim result == @due_after(elapsed)
  claim 0 <= result <= @cost
  claim if elapsed <= 0 { result == 0 }
  claim if elapsed >= @months { result == @cost }

  if elapsed <= 0 { return 0 }
  if elapsed >= min(@months, @planned) { return @cost }
  @cost * elapsed / @planned
}

// The stages follow one another without a break, and `phases` has one for each Stage.
pub data Schedule { start: EnteredMonth, phases: [Work; 5] }

pub fn Schedule.work(self, stage: Stage) -> Work { @phases[Int(stage)] }

// The stage's first month.
pub fn Schedule.start_of(self, stage: Stage) -> Month {
  @start + @phases[..Int(stage)].sum(work => work.months)
}

// The first month after the stage.
pub fn Schedule.end_of(self, stage: Stage) -> Month { @start_of(stage) + @work(stage).months }

pub proof fn stages_follow_one_another(schedule: Schedule) {
  claim schedule.start_of(:offer) == schedule.start
  claim schedule.start_of(:investigation) == schedule.end_of(:offer)
  claim schedule.start_of(:permits) == schedule.end_of(:investigation)
  claim schedule.start_of(:purchase) == schedule.end_of(:permits)
  claim schedule.start_of(:site_work) == schedule.end_of(:purchase)
  claim every stage: Stage {
    schedule.end_of(stage) - schedule.start_of(stage) == schedule.phases[Int(stage)].months
  }
}

// The first month in which the lots can be built on.
pub fn Schedule.ready(self) -> Month {
  claim result == @start + @phases.sum(work => work.months)
  claim every stage: Stage { @end_of(stage) <= result }

  @end_of(:site_work)
}

// This is none before the offer and after site work.
pub fn Schedule.stage_in(self, month: Month) -> Stage? {
  claim (result is none) == (month < @start or @ready() <= month)
  claim if result is some(stage) { @start_of(stage) <= month < @end_of(stage) }

  Stage.all.first_where(stage => @start_of(stage) <= month < @end_of(stage))
}

pub fn Schedule.total_cost(self) -> Int { @phases.sum(work => work.cost) }

// What the work has cost by the time that this month begins.
pub spec fn Schedule.due_before(self, month: Int) -> Int {
  Stage.all.sum(stage => @work(stage).due_after(month - @start_of(stage)))
}

pub fn Schedule.spent_before(self, month: Month) -> Int {
  claim result == @due_before(month)

  // Nothing is spent before the work starts, and in the end it costs just what was entered.
  claim 0 <= result <= @total_cost()
  claim if month <= @start { result == 0 }
  claim if month >= @ready() { result == @phases.sum(work => work.cost) }

  Stage.all.sum(stage => @work(stage).spent_after(month - @start_of(stage)))
}

pub proof fn spending_only_grows(schedule: Schedule, earlier: EnteredMonth, later: EnteredMonth) {
  require earlier <= later
  claim schedule.spent_before(earlier) <= schedule.spent_before(later)

  prove every stage: Stage {
    schedule.work(stage).due_after(earlier - schedule.start_of(stage))
      <= schedule.work(stage).due_after(later - schedule.start_of(stage))
  }
}

// Whether two schedules have spent the same, and finished the same stages, when a month begins.
pub spec fn Schedule.has_same_past(self, other: Schedule, month: Month) -> Bool {
  @due_before(month) == other.due_before(month)
    and every stage: Stage { (@end_of(stage) <= month) == (other.end_of(stage) <= month) }
}

// Whether this is `before` with one stage's end moved as near as it may go to where it was asked.
// It has to end after this month and last 1 to 120 months, and a stage that's over stays.
pub spec fn Schedule.is_stretched(
  self,
  before: Schedule,
  stage: Stage,
  months: Int,
  now: Int,
) -> Bool {
  if before.end_of(stage) <= now { return self == before }
  first = before.start_of(stage)
  was = before.work(stage)
  @start == before.start
    and @end_of(stage) == (before.end_of(stage) + months).clamp(max(first, now) + 1, first + 120)
    and (@work(stage).planned, @work(stage).cost) == (was.planned, was.cost)
    and every other: Stage { other == stage or @work(other) == before.work(other) }
}

// Whether this is `before` with all the work that's left moved. It can't start before this month.
pub spec fn Schedule.is_shifted(self, before: Schedule, months: Int, now: Month) -> Bool {
  if now <= before.start {
    return @phases == before.phases and @start == (before.start + months).clamp(now, last_month)
  }

  match before.stage_in(now) {
    some(stage) => @is_stretched(before, stage, months, now)
    none => self == before
  }
}

// Makes a stage longer, or shorter if `months` is negative, as far as it can go. The past stays as
// it was: a stage that's over is left alone, and no stage is made to end before this month does.
pub fn Schedule.stretch(edit self, stage: Stage, months: Int, now: Month) {
  claim @is_stretched(old self, stage, months, now)
  claim every month in 0..=now { @has_same_past(old self, month) }
  claim every other: Stage { other == stage or @work(other) == (old self).work(other) }

  if @end_of(stage) <= now { return }
  shortest = max(1, now - @start_of(stage) + 1)
  @phases[Int(stage)].months = (@work(stage).months + months).clamp(shortest, max_stage_months)

  // Each stage has spent what it had, so their sum has too.
  prove every month in 0..=now {
    every other: Stage {
      @work(other).due_after(month - @start_of(other))
        == (old self).work(other).due_after(month - (old self).start_of(other))
    }
  }
}

// Moves all the work that's left. That changes the start if no month of work is over yet, and
// otherwise the length of the stage that's under way.
pub fn Schedule.shift(edit self, months: Int, now: EnteredMonth) {
  claim @is_shifted(old self, months, now)
  claim every month in 0..=now { @has_same_past(old self, month) }
  claim min(0, months) <= @ready() - (old self).ready() <= max(0, months)

  if @start >= now {
    @start = (@start + months).clamp(now, last_month)
  } else if @stage_in(now) is some(stage) {
    @stretch(stage, months, now)
  }
}
