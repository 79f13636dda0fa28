// A parcel as its form holds it.
import time
import ./calendar { EnteredMonth, Month, month_of, year_month }
import ./contract { Contract }
import ./money { Dollars }
import ./parcel { Name, Parcel }
import ./schedule {
  Length, Lots, Phase, Schedule, Stage, Wait, Work, a_longer_phase_looks_the_same,
  alike_schedules_share_a_past, max_lots, max_phases,
}

pub type Start = time.YearMonth where 2000 <= it.year <= 2099, "Give a month from 2000 to 2099."

pub data WorkEntry { months: Length, cost: Dollars }

// A phase that the parcel doesn't have yet has a new id.
pub data PhaseEntry { key id: Int, wait: Wait, lots: Lots, work: WorkEntry }

// `stages` has one entry for each Stage. `is_mistake` says that a retyped length corrects the old
// one, and isn't a delay or a hurry.
pub data ParcelEntry {
  name: Name,
  town_id: Int,
  start: Start,
  stages: List<WorkEntry>,
  phases: List<PhaseEntry>,
  contract: Contract,
  is_mistake: Bool = false,
}
  where 1 <= phases.size <= max_phases and phases[0].wait == 0, "Give 1 to 8 phases.",
    phases.sum(phase => phase.lots) <= max_lots, "The phases come to more than 100,000 lots.",
    every i, a in phases {
      every j, b in phases { i == j or a.id != b.id }
    }

fn work_entry(work: Work) -> WorkEntry { WorkEntry { months: work.months, cost: work.cost } }

pub fn entry_for(parcel: Parcel) -> ParcelEntry {
  claim result.stages.size == Stage.all.size and result.phases.size == parcel.schedule.phases.size
  claim every i, phase in parcel.schedule.phases {
    shown = result.phases[i]
    (shown.id, shown.wait, shown.lots) == (phase.id, phase.wait, phase.lots)
      and (shown.work.months, shown.work.cost) == (phase.work.months, phase.work.cost)
  }

  ParcelEntry {
    name: parcel.name,
    town_id: parcel.town_id,
    start: year_month(parcel.schedule.start),
    stages: parcel.schedule.stages.map(work_entry),
    phases: parcel.schedule.phases.map(phase => PhaseEntry {
      id: phase.id,
      wait: phase.wait,
      lots: phase.lots,
      work: work_entry(phase.work),
    }),
    contract: parcel.contract,
  }
}

fn WorkEntry.spread_anew(self) -> Work { Work { planned: @months, months: @months, cost: @cost } }

// Work that's delayed or hurried keeps the months that it was budgeted over, and so does work whose
// length wasn't retyped. Spreading its cost anew would change what it had spent.
fn WorkEntry.revise(self, was: Work, is_delay: Bool) -> Work {
  if @months == was.months or is_delay { return Work { ..was, months: @months, cost: @cost } }
  @spread_anew()
}

fn ParcelEntry.stage_work(self, stage: Stage, before: Parcel?, now: Month) -> Work {
  entry = @stages[Int(stage)]
  schedule = before?.schedule else return entry.spread_anew()
  entry.revise(schedule.work(stage), schedule.start_of(stage) < now and not @is_mistake)
}

fn ParcelEntry.phase_work(self, entry: PhaseEntry, before: Parcel?, now: Month) -> Work {
  schedule = before?.schedule else return entry.work.spread_anew()
  at = schedule.phases.find_where(it => it.id == entry.id) else return entry.work.spread_anew()
  entry.work.revise(schedule.phases[at].work, schedule.phase_start(at) < now and not @is_mistake)
}

// `before` is the parcel that's being edited, if it isn't a new one.
pub fn ParcelEntry.parcel(self, id: Int, before: Parcel?, now: Month) -> Parcel {
  // What was typed is what's saved, and saving neither abandons a parcel nor restores it.
  claim result.contract == @contract
  claim (result.id, result.town_id) == (id, @town_id)
  claim year_month(result.schedule.start) == @start
  claim every i, work in result.schedule.stages {
    (work.months, work.cost) == (@stages[i].months, @stages[i].cost)
  }

  claim result.schedule.phases.size == @phases.size
  claim every i, phase in result.schedule.phases {
    typed = @phases[i]
    (phase.id, phase.wait, phase.lots) == (typed.id, typed.wait, typed.lots)
      and (phase.work.months, phase.work.cost) == (typed.work.months, typed.work.cost)
  }

  claim result.abandoned_on == before?.abandoned_on

  // A stage's cost is spread anew just when its length was retyped, and either the old one was a
  // mistake or the stage was to begin this month or later.
  claim every stage: Stage {
    saved = result.schedule.work(stage)
    if before is some(was) {
      is_retyped = was.schedule.work(stage).months != saved.months
      is_spread_anew = is_retyped and (@is_mistake or now <= was.schedule.start_of(stage))
      saved.planned == if is_spread_anew { saved.months } else { was.schedule.work(stage).planned }
    } else {
      saved.planned == saved.months
    }
  }

  // So is a phase's, wherever it now comes among the others. A new phase's is spread over its
  // months.
  claim every saved in result.schedule.phases {
    if before?.schedule is some(was) and was.phases.any(phase => phase.id == saved.id) {
      every at, phase in was.phases {
        is_retyped = phase.work.months != saved.work.months
        is_spread_anew = is_retyped and (@is_mistake or now <= was.phase_start(at))
        phase.id != saved.id
          or saved.work.planned
            == if is_spread_anew { saved.work.months } else { phase.work.planned }
      }
    } else {
      saved.work.planned == saved.work.months
    }
  }

  stages = [
    @stage_work(:offer, before, now),
    @stage_work(:investigation, before, now),
    @stage_work(:permits, before, now),
    @stage_work(:purchase, before, now),
  ]

  phases = @phases.map(entry => Phase {
    id: entry.id,
    wait: entry.wait,
    lots: entry.lots,
    work: @phase_work(entry, before, now),
  })

  Parcel {
    id,
    town_id: @town_id,
    name: @name.trim(),
    schedule: Schedule { start: month_of(@start.first_day()), stages, phases },
    contract: @contract,
    abandoned_on: before?.abandoned_on,
  }
}

// A delay that's typed into the form shifts no deadline either.
pub proof fn retyping_the_schedule_keeps_the_contract(
  parcel: Parcel,
  typed: ParcelEntry,
  now: Month,
) {
  require typed.stages.size == Stage.all.size

  spec entry = ParcelEntry { ..typed, contract: entry_for(parcel).contract }
  claim entry.parcel(parcel.id, parcel, now).contract == parcel.contract
}

// A delay that's typed for the stage under way gives no money back, and costs none yet.
pub proof fn a_typed_delay_keeps_what_was_spent(
  parcel: Parcel,
  entry: ParcelEntry,
  stage: Stage,
  now: EnteredMonth,
) {
  spec (shown, at) = (entry_for(parcel), Int(stage))

  require parcel.schedule.step_in(now) == some(:stage(stage)) and not entry.is_mistake
  require entry.start == shown.start and entry.stages.size == Stage.all.size
  require entry.stages[at].months >= shown.stages[at].months
  require entry.stages[at].cost == shown.stages[at].cost
  require every i in 0..at { entry.stages[i] == shown.stages[i] }

  spec saved = entry.parcel(parcel.id, parcel, now)
  claim every month in 0..=now { saved.schedule.has_same_past(parcel.schedule, month) }

  prove saved.schedule.start == parcel.schedule.start
  alike_schedules_share_a_past(saved.schedule, parcel.schedule, now)
}

// Nor does one for the phase under way, whatever becomes of the phases after it.
pub proof fn a_phases_typed_delay_keeps_what_was_spent(
  parcel: Parcel,
  entry: ParcelEntry,
  at: Int,
  now: EnteredMonth,
) {
  spec shown = entry_for(parcel)

  require parcel.schedule.step_in(now) == some(:phase(at)) and not entry.is_mistake
  require entry.start == shown.start and entry.stages == shown.stages and at < entry.phases.size
  require (entry.phases[at].id, entry.phases[at].wait)
    == (shown.phases[at].id, shown.phases[at].wait)
  require entry.phases[at].work.months >= shown.phases[at].work.months
  require entry.phases[at].work.cost == shown.phases[at].work.cost
  require every i in 0..at {
    entry.phases[i] == PhaseEntry { ..shown.phases[i], lots: entry.phases[i].lots }
  }

  spec saved = entry.parcel(parcel.id, parcel, now)
  claim every month in 0..=now { saved.schedule.has_same_past(parcel.schedule, month) }

  spec (after, before) = (saved.schedule, parcel.schedule)
  prove entry.stages.size == Stage.all.size
  prove after.start == before.start
  prove after.phases.size == entry.phases.size
  prove every stage: Stage { after.work(stage) == before.work(stage) }
  prove every i in 0..=at {
    after.phases[i].id == before.phases[i].id and after.phases[i].wait == before.phases[i].wait
  }

  prove every i in 0..at { after.phases[i].work == before.phases[i].work }
  prove before.phase_start(at) < now
    or after.phases[at].work.months >= before.phases[at].work.months
  prove if before.phase_start(at) < now {
    after.phases[at].work.planned == before.phases[at].work.planned
  }

  a_longer_phase_looks_the_same(after, before, at, now)
  alike_schedules_share_a_past(after, before, now)
}

pub proof fn renaming_changes_only_the_name(parcel: Parcel, name: Name, now: Month) {
  spec saved = ParcelEntry { ..entry_for(parcel), name }.parcel(parcel.id, parcel, now)
  claim saved == Parcel { ..parcel, name: saved.name }
}

test "saving a form that wasn't touched changes nothing" (parcel: Parcel, now: EnteredMonth) {
  expect entry_for(parcel).parcel(parcel.id, parcel, now)
    == Parcel { ..parcel, name: parcel.name.trim() }
}
