// The lemmas behind the claims about a schedule's past.
part of schedule

pub proof fn phases_are_in_order(schedule: Schedule) {
  claim every later, phase in schedule.phases {
    every earlier in 0..later {
      schedule.phase_ready(earlier) + phase.wait <= schedule.phase_start(later)
    }
  }
}

pub proof fn finished_phases_are_paid_for(schedule: Schedule, count: Int, month: Month) {
  require 0 < count <= schedule.phases.size
  require every at in 0..count { schedule.phase_ready(at) <= month }
  claim schedule.due_before(month)
    >= schedule.stages.sum(work => work.cost)
      + schedule.phases[..count].sum(phase => phase.work.cost)

  prove schedule.phase_ready(0) <= month

  first_phases_are_paid_for(schedule, count, schedule.phases.size, month)
}

proof fn first_phases_are_paid_for(schedule: Schedule, count: Int, to: Int, month: Month) {
  require 0 <= count <= schedule.phases.size and 0 <= to <= schedule.phases.size
  require every at in 0..count { schedule.phase_ready(at) <= month }
  claim range_list(0, to).sum(at => schedule.phase_due_before(at, month))
    >= schedule.phases[..min(count, to)].sum(phase => phase.work.cost)

  if to > 0 { first_phases_are_paid_for(schedule, count, to - 1, month) }
}

// Whether some work is the same in two schedules, as far as anyone can tell when a month begins.
// It hasn't begun in either, or it began in the same month with the same budget, and it either has
// the same length or is over in neither.
spec fn looks_the_same(a: Work, a_start: Int, b: Work, b_start: Int, month: Int) -> Bool {
  (month <= a_start and month <= b_start)
    or ((a_start, a.planned, a.cost) == (b_start, b.planned, b.cost)
      and (a.months == b.months or month < a_start + min(a.months, b.months)))
}

spec fn Schedule.has_begun(self, at: Int, month: Int) -> Bool {
  at < @phases.size and @phase_start(at) < month
}

// Whether that goes for every stage and phase. Phases that haven't begun may come and go.
pub spec fn Schedule.looks_like(self, other: Schedule, month: Int) -> Bool {
  are_stages_alike = every stage: Stage {
    looks_the_same(@work(stage), @start_of(stage), other.work(stage), other.start_of(stage), month)
  }

  are_stages_alike and every at in 0..max_phases {
    if at < @phases.size and at < other.phases.size {
      looks_the_same(
        @phases[at].work,
        @phase_start(at),
        other.phases[at].work,
        other.phase_start(at),
        month,
      )
    } else {
      not @has_begun(at, month) and not other.has_begun(at, month)
    }
  }
}

pub proof fn alike_schedules_share_a_past(a: Schedule, b: Schedule, now: Month) {
  require a.looks_like(b, now)
  claim every month in 0..=now { a.has_same_past(b, month) }

  prove every month in 0..=now { a.has_same_past(b, month) } by {
    alike_in_one_month(a, b, now, month)
  }
}

proof fn alike_in_one_month(a: Schedule, b: Schedule, now: Month, month: Month) {
  require a.looks_like(b, now) and 0 <= month <= now
  claim a.has_same_past(b, month)

  prove every stage: Stage {
    a.work(stage).due_after(month - a.start_of(stage))
      == b.work(stage).due_after(month - b.start_of(stage))
  }

  spec shared = min(a.phases.size, b.phases.size)

  sum_same(
    range_list(0, shared),
    at => a.phase_due_before(at, month),
    at => b.phase_due_before(at, month),
  )
  later_phases_cost_nothing(a, shared, a.phases.size, month)
  later_phases_cost_nothing(b, shared, b.phases.size, month)
  prove a.due_before(month) == b.due_before(month)
}

proof fn later_phases_cost_nothing(schedule: Schedule, from: Int, to: Int, month: Month) {
  require 0 <= from <= to <= schedule.phases.size
  require every at in from..to { month <= schedule.phase_start(at) }
  claim range_list(0, to).sum(at => schedule.phase_due_before(at, month))
    == range_list(0, from).sum(at => schedule.phase_due_before(at, month))

  if from < to { later_phases_cost_nothing(schedule, from, to - 1, month) }
}

pub proof fn a_longer_phase_looks_the_same(after: Schedule, before: Schedule, at: Int, now: Month) {
  require 0 <= at < min(after.phases.size, before.phases.size) and now < before.phase_ready(at)
  require after.start == before.start
    and every stage: Stage { after.work(stage) == before.work(stage) }
  require every i in 0..=at { after.phases[i].wait == before.phases[i].wait }
  require every i in 0..at { after.phases[i].work == before.phases[i].work }

  spec (work, was) = (after.phases[at].work, before.phases[at].work)

  require work.months >= was.months and work.cost == was.cost
  require work.planned == was.planned or now <= before.phase_start(at)

  claim after.looks_like(before, now)

  prove every i in 0..=at { after.phase_start(i) == before.phase_start(i) }
}

proof fn a_stretch_leaves_the_past(after: Schedule, before: Schedule, step: Step, now: Month) {
  require before.has(step) and after.differs_only_in(before, step)

  spec (was, span) = (before.span(step), after.span(step))

  require now + step.fewest_months() <= was.end
  require now + step.fewest_months() <= was.first + span.months()

  claim span.first == was.first and after.ready() - before.ready() == span.end - was.end
  claim every at in 0..before.phases.size {
    after.phase_start(at) == before.phase_start(at)
      or now <= min(after.phase_start(at), before.phase_start(at))
  }

  claim after.looks_like(before, now) and after.keeps_finished_phases(before, now)

  spec moved = span.months() - was.months()
  prove every at in 0..before.phases.size {
    after.phase_start(at) == before.phase_start(at) + if step.is_before(at) { moved } else { 0 }
  } by {
    later_phases_follow(after, before, step, at)
  }

  phases_are_in_order(before)
  prove every at in 0..before.phases.size {
    if step.is_before(at) { was.end <= before.phase_start(at) }
  }
}
