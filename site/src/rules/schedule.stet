// When a parcel's stages and phases happen, and what their work costs. A schedule knows nothing of
// the contract, so nothing here can move a contractual date.
import ./calendar { EnteredMonth, Month, last_month }
import ./money { Dollars }

part proofs/schedule

// The stages that come before site work.
pub table Stage | label: Str {
  offer         | "Offer"
  investigation | "Investigation"
  permits       | "Permits"
  purchase      | "Purchase"
}

// The longest that a stage, a phase or a wait can be.
pub const max_step_months = 120
pub const max_phases = 8
pub const max_lots = 100_000

pub type Length = Int where 1 <= it <= max_step_months, "Give 1 to 120 months."
pub type Wait = Int where 0 <= it <= max_step_months, "Give 0 to 120 months."
pub type Lots = Int where 1 <= it <= max_lots, "Give 1 to 100,000 lots."

// The work of a stage or a phase. It was budgeted over `planned` months, and now takes `months`.
pub data Work { planned: Length, months: Length, cost: Dollars }

// The cost is paid in equal parts at the end of each planned month, so a delay adds nothing and
// takes back nothing. A stage that finishes early pays the rest as it ends.
pub spec fn Work.due_after(self, elapsed: Int) -> Int {
  parts_paid = if elapsed >= @months { @planned } else { elapsed.clamp(0, @planned) }
  @cost * parts_paid / @planned
}

fn Work.spent_after(self, elapsed: Int) -> Int {
  claim result == @due_after(elapsed)
  claim 0 <= result <= @cost
  claim if elapsed <= 0 { result == 0 }
  claim if elapsed >= @months { result == @cost }

  if elapsed <= 0 { return 0 }
  if elapsed >= min(@months, @planned) { return @cost }
  @cost * elapsed / @planned
}

// One section of the site work, which starts `wait` months after the one before it ends. Its id
// lets a form tell which phase is which, once another has been removed.
pub data Phase { key id: Int, wait: Wait, lots: Lots, work: Work }

// `stages` has one for each Stage. They follow one another without a break, and so does the first
// phase.
pub data Schedule { start: EnteredMonth, stages: [Work; 4], phases: List<Phase> }
  where 1 <= phases.size <= max_phases and phases[0].wait == 0,
    phases.sum(phase => phase.lots) <= max_lots,
    every i, a in phases {
      every j, b in phases { i == j or a.id != b.id }
    }

pub fn Schedule.lots(self) -> Int { @phases.sum(phase => phase.lots) }

pub fn Schedule.work(self, stage: Stage) -> Work { @stages[Int(stage)] }

// The stage's first month.
pub fn Schedule.start_of(self, stage: Stage) -> Month {
  @start + @stages[..Int(stage)].sum(work => work.months)
}

// The first month after the stage.
pub fn Schedule.end_of(self, stage: Stage) -> Month { @start_of(stage) + @work(stage).months }

// The first month of a phase's work. Here and below, `at` counts the phases from 0.
pub fn Schedule.phase_start(self, at: Int) -> Month {
  require 0 <= at < @phases.size
  claim @end_of(:purchase) <= result <= @end_of(:purchase) + (2 * at + 1) * max_step_months
  claim never panics

  @end_of(:purchase) + @phases[..at].sum(phase => phase.wait + phase.work.months) + @phases[at].wait
}

// The first month in which a phase's lots can be built on.
pub fn Schedule.phase_ready(self, at: Int) -> Month {
  require 0 <= at < @phases.size
  claim never panics

  @phase_start(at) + @phases[at].work.months
}

pub proof fn stages_follow_one_another(schedule: Schedule) {
  claim schedule.start_of(:offer) == schedule.start
  claim schedule.start_of(:investigation) == schedule.end_of(:offer)
  claim schedule.start_of(:permits) == schedule.end_of(:investigation)
  claim schedule.start_of(:purchase) == schedule.end_of(:permits)
  claim every stage: Stage {
    schedule.end_of(stage) - schedule.start_of(stage) == schedule.stages[Int(stage)].months
  }

  claim schedule.phase_start(0) == schedule.end_of(:purchase)
  claim every at in 1..schedule.phases.size {
    schedule.phase_start(at) == schedule.phase_ready(at - 1) + schedule.phases[at].wait
  }

  claim every at, phase in schedule.phases {
    schedule.phase_ready(at) - schedule.phase_start(at) == phase.work.months
  }
}

// The first month after the last phase.
pub fn Schedule.ready(self) -> Month {
  claim result
    == @start
      + @stages.sum(work => work.months)
      + @phases.sum(phase => phase.wait + phase.work.months)
  claim every stage: Stage { @end_of(stage) < result }
  claim every at in 0..@phases.size {
    @end_of(:purchase) <= @phase_start(at) and @phase_ready(at) <= result
  }

  claim never panics

  @phase_ready(@phases.size - 1)
}

// A piece of a schedule: a stage, the wait before a phase, or a phase's work.
pub type Step = stage(Stage) | wait(at: Int) | phase(at: Int)

fn Step.fewest_months(self) -> Int {
  if self is :wait(_) { 0 } else { 1 }
}

// The months from `first` up to, but not including, `end`.
pub data Span { first: Month, end: Month }

pub fn Span.months(self) -> Int { @end - @first }

pub fn Schedule.has(self, step: Step) -> Bool {
  match step {
    :stage(_) => true
    :wait(at) => 1 <= at < @phases.size
    :phase(at) => 0 <= at < @phases.size
  }
}

// All the steps, in order.
pub fn Schedule.steps(self) -> List<Step> {
  var steps = Stage.all.map(stage => Step.stage(stage))
  for at in 0..@phases.size {
    if at > 0 { steps.push(:wait(at)) }
    steps.push(:phase(at))
  }

  steps
}

pub fn Schedule.span(self, step: Step) -> Span {
  match step {
    :stage(stage) => Span { first: @start_of(stage), end: @end_of(stage) }
    :wait(at) => Span { first: @phase_start(at) - @phases[at].wait, end: @phase_start(at) }
    :phase(at) => Span { first: @phase_start(at), end: @phase_ready(at) }
  }
}

// This is none before the offer and after the last phase.
pub fn Schedule.step_in(self, month: Month) -> Step? {
  claim (result is none) == (month < @start or @ready() <= month)
  claim if result is some(step) { @has(step) and @span(step).first <= month < @span(step).end }
  claim never panics

  if month < @start { return none }
  if Stage.all.first_where(stage => month < @end_of(stage)) is some(stage) { return :stage(stage) }
  for at in 0..@phases.size {
    if month < @phase_start(at) { return :wait(at) }
    if month < @phase_ready(at) { return :phase(at) }
  }

  none
}

pub fn Schedule.total_cost(self) -> Int {
  @stages.sum(work => work.cost) + @phases.sum(phase => phase.work.cost)
}

// What a phase has cost by the time that this month begins. Its wait costs nothing.
pub spec fn Schedule.phase_due_before(self, at: Int, month: Int) -> Int {
  @phases[at].work.due_after(month - @phase_start(at))
}

// What all the work has cost by then.
pub spec fn Schedule.due_before(self, month: Int) -> Int {
  opaque

  Stage.all.sum(stage => @work(stage).due_after(month - @start_of(stage)))
    + range_list(0, @phases.size).sum(at => @phase_due_before(at, month))
}

pub fn Schedule.spent_before(self, month: Month) -> Int {
  claim result == @due_before(month)

  // Nothing is spent before the work starts, and in the end it costs just what was entered.
  claim 0 <= result <= @total_cost()
  claim if month <= @start { result == 0 }
  claim if month >= @ready() {
    result == @stages.sum(work => work.cost) + @phases.sum(phase => phase.work.cost)
  }

  var spent = Stage.all.sum(stage => @work(stage).spent_after(month - @start_of(stage)))
  spec for_stages = spent
  prove 0 <= for_stages <= @stages.sum(work => work.cost)
  prove if month <= @start { for_stages == 0 }
  prove if month >= @ready() { for_stages == @stages.sum(work => work.cost) }
  for at, phase in @phases {
    invariant spent - for_stages == range_list(0, at).sum(i => @phase_due_before(i, month))
    invariant 0 <= spent - for_stages <= @phases[..at].sum(it => it.work.cost)
    invariant if month <= @start { spent == 0 }
    invariant if month >= @ready() { spent - for_stages == @phases[..at].sum(it => it.work.cost) }

    spent += phase.work.spent_after(month - @phase_start(at))
  }

  spent
}

pub proof fn spending_only_grows(schedule: Schedule, earlier: EnteredMonth, later: EnteredMonth) {
  require earlier <= later
  claim schedule.spent_before(earlier) <= schedule.spent_before(later)

  prove every stage: Stage {
    schedule.work(stage).due_after(earlier - schedule.start_of(stage))
      <= schedule.work(stage).due_after(later - schedule.start_of(stage))
  }

  prove every at in 0..schedule.phases.size {
    schedule.phase_due_before(at, earlier) <= schedule.phase_due_before(at, later)
  }

  sum_le(
    range_list(0, schedule.phases.size),
    at => schedule.phase_due_before(at, earlier),
    at => schedule.phase_due_before(at, later),
  )
}

// Whether this schedule has a phase in that place, and it's finished when the month begins.
pub spec fn Schedule.has_finished(self, at: Int, month: Month) -> Bool {
  at < @phases.size and @phase_ready(at) <= month
}

// Whether two schedules have spent the same, and finished the same stages and phases, when a month
// begins.
pub spec fn Schedule.has_same_past(self, other: Schedule, month: Month) -> Bool {
  has_same_stages = every stage: Stage {
    (@end_of(stage) <= month) == (other.end_of(stage) <= month)
  }

  has_same_phases = every at in 0..max_phases {
    @has_finished(at, month) == other.has_finished(at, month)
  }

  @due_before(month) == other.due_before(month) and has_same_stages and has_same_phases
}

// Whether every phase that's finished is as it was before, and no other has been finished.
pub spec fn Schedule.keeps_finished_phases(self, before: Schedule, now: Month) -> Bool {
  @phases.size == before.phases.size and every at, phase in before.phases {
    if before.phase_ready(at) <= now {
      @phases[at] == phase and @phase_ready(at) == before.phase_ready(at)
    } else {
      now < @phase_ready(at)
    }
  }
}

// Whether this is `before` in everything but one step's length.
pub spec fn Schedule.differs_only_in(self, before: Schedule, step: Step) -> Bool {
  has_same_stages = every stage: Stage {
    (work, was) = (@work(stage), before.work(stage))
    (work.planned, work.cost) == (was.planned, was.cost)
      and (work.months == was.months or step == :stage(stage))
  }

  has_same_phases = @phases.size == before.phases.size and every at, was in before.phases {
    phase = @phases[at]
    (phase.id, phase.lots) == (was.id, was.lots)
      and (phase.work.planned, phase.work.cost) == (was.work.planned, was.work.cost)
      and (phase.work.months == was.work.months or step == :phase(at))
      and (phase.wait == was.wait or step == :wait(at))
  }

  @start == before.start and has_same_stages and has_same_phases
}

// Whether a step comes before a phase's work.
spec fn Step.is_before(self, phase: Int) -> Bool {
  match self {
    :stage(_) => true
    :wait(at) => at <= phase
    :phase(at) => at < phase
  }
}

// Whatever moves, the later phases follow it by just as much, and the earlier ones stay.
pub proof fn later_phases_follow(after: Schedule, before: Schedule, step: Step, at: Int) {
  require before.has(step) and after.differs_only_in(before, step) and 0 <= at < before.phases.size

  spec moved = after.span(step).months() - before.span(step).months()
  claim after.phase_start(at) == before.phase_start(at) + if step.is_before(at) { moved } else { 0 }

  if at > 0 { later_phases_follow(after, before, step, at - 1) }
}

// Whether this is `before` with one step's end moved as near as it may go to where it was asked.
// Work has to end after this month and last 1 to 120 months, and work that's over stays. A wait
// lasts 0 to 120 months, and moves only while its phase starts this month or later.
pub spec fn Schedule.is_stretched(
  self,
  before: Schedule,
  step: Step,
  months: Int,
  now: Int,
) -> Bool {
  if not before.has(step) { return self == before }
  was = before.span(step)
  earliest = if step is :wait(_) { max(was.first, now) } else { max(was.first, now) + 1 }
  if was.end < earliest { return self == before }
  @differs_only_in(before, step)
    and @span(step).end == (was.end + months).clamp(earliest, was.first + 120)
}

// Whether this is `before` with all the work that's left moved. It can't start before this month.
pub spec fn Schedule.is_shifted(self, before: Schedule, months: Int, now: Month) -> Bool {
  if now <= before.start {
    return (@stages, @phases) == (before.stages, before.phases)
      and @start == (before.start + months).clamp(now, last_month)
  }

  // Once a phase is finished, the next one's wait moves until a month of its work is over.
  match before.step_in(now) {
    some(:phase(at)) if before.phase_start(at) == now and at > 0 =>
      @is_stretched(before, :wait(at), months, now)
    some(step) => @is_stretched(before, step, months, now)
    none => self == before
  }
}

// Whether a step's end is still ahead, so that it can be dragged one way or the other. Another tab
// may have removed a phase that's being dragged, so the step may be gone.
pub fn Schedule.can_move_end(self, step: Step, now: Month) -> Bool {
  @has(step) and now + step.fewest_months() <= @span(step).end
}

// Makes a step longer, or shorter if `months` is negative, as far as it can go. The past stays as
// it was: work that's over is left alone, none is made to end before this month does, and no phase
// is made to start before this month.
pub fn Schedule.stretch(edit self, step: Step, months: Int, now: Month) {
  claim @is_stretched(old self, step, months, now)
  claim every month in 0..=now { @has_same_past(old self, month) }
  claim @differs_only_in(old self, step)
  claim @keeps_finished_phases(old self, now)
  claim min(0, months) <= @ready() - (old self).ready() <= max(0, months)
  claim every at in 0..@phases.size {
    @phase_start(at) == (old self).phase_start(at)
      or now <= min(@phase_start(at), (old self).phase_start(at))
  }

  if not @can_move_end(step, now) { return }
  span = @span(step)
  shortest = max(0, now - span.first) + step.fewest_months()
  length = (span.months() + months).clamp(shortest, max_step_months)

  // allow(slow-guard): There are 8 phases at most.
  match step {
    :stage(stage) => @stages[Int(stage)].months = length
    :wait(at) => @phases[at].wait = length
    :phase(at) => @phases[at].work.months = length
  }

  prove @span(step).months() == length
  proof a_stretch_leaves_the_past(self, old self, step, now)
  proof alike_schedules_share_a_past(self, old self, now)
}

// Moves all the work that's left. That changes the start if no month of work is over yet, and
// otherwise the length of the step that's under way. A later phase that starts this month is still
// held back by its wait.
pub fn Schedule.shift(edit self, months: Int, now: EnteredMonth) {
  claim @keeps_finished_phases(old self, now)
  claim @is_shifted(old self, months, now)
  claim every month in 0..=now { @has_same_past(old self, month) }
  claim min(0, months) <= @ready() - (old self).ready() <= max(0, months)

  if @start >= now {
    @start = (@start + months).clamp(now, last_month)
    proof alike_schedules_share_a_past(self, old self, now)
  } else if @step_in(now) is some(step) {
    match step {
      :phase(at) if @can_move_end(:wait(at), now) => @stretch(:wait(at), months, now)
      else => @stretch(step, months, now)
    }
  }
}
