// A parcel as its form holds it.
import time
import ./calendar { EnteredMonth, Month, month_of, year_month }
import ./contract { Contract }
import ./money { Dollars }
import ./parcel { Lots, Name, Parcel }
import ./schedule { Length, Schedule, Stage, Work }

pub type Start = time.YearMonth where 2000 <= it.year <= 2099, "Give a month from 2000 to 2099."

pub data StageEntry { months: Length, cost: Dollars }

// `stages` has one entry for each Stage. `is_mistake` says that a retyped length corrects the old
// one, and isn't a delay or a hurry.
pub data ParcelEntry {
  name: Name,
  town_id: Int,
  lots: Lots,
  start: Start,
  stages: List<StageEntry>,
  contract: Contract,
  is_mistake: Bool = false,
}

pub fn entry_for(parcel: Parcel) -> ParcelEntry {
  ParcelEntry {
    name: parcel.name,
    town_id: parcel.town_id,
    lots: parcel.lots,
    start: year_month(parcel.schedule.start),
    stages: parcel.schedule.phases.map(work => StageEntry { months: work.months, cost: work.cost }),
    contract: parcel.contract,
  }
}

// A stage that's delayed or hurried keeps the months that it was budgeted over, and so does one
// whose length wasn't retyped. Spreading its cost anew would change what it had spent.
fn ParcelEntry.work(self, stage: Stage, before: Parcel?, now: Month) -> Work {
  entry = @stages[Int(stage)]
  if before?.schedule is some(schedule) {
    was = schedule.work(stage)
    if entry.months == was.months or (schedule.start_of(stage) < now and not @is_mistake) {
      return Work { ..was, months: entry.months, cost: entry.cost }
    }
  }

  Work { planned: entry.months, months: entry.months, cost: entry.cost }
}

// `before` is the parcel that's being edited, if it isn't a new one.
pub fn ParcelEntry.parcel(self, id: Int, before: Parcel?, now: Month) -> Parcel {
  // What was typed is what's saved, and saving neither abandons a parcel nor restores it.
  claim result.contract == @contract
  claim (result.id, result.town_id, result.lots) == (id, @town_id, @lots)
  claim year_month(result.schedule.start) == @start
  claim every i, work in result.schedule.phases {
    (work.months, work.cost) == (@stages[i].months, @stages[i].cost)
  }

  claim result.abandoned_on == before?.abandoned_on

  // A stage's cost is spread anew just when its length was retyped, and either the old one was a
  // mistake or the stage was to begin this month or later.
  claim every stage: Stage {
    saved = result.schedule.work(stage)
    if before is some(was) {
      is_retyped = was.schedule.work(stage).months != saved.months
      is_spread_anew = is_retyped and (@is_mistake or now <= was.schedule.start_of(stage))
      saved.planned == if is_spread_anew { saved.months } else { was.schedule.work(stage).planned }
    } else {
      saved.planned == saved.months
    }
  }

  phases = [
    @work(:offer, before, now),
    @work(:investigation, before, now),
    @work(:permits, before, now),
    @work(:purchase, before, now),
    @work(:site_work, before, now),
  ]

  Parcel {
    id,
    town_id: @town_id,
    name: @name.trim(),
    lots: @lots,
    schedule: Schedule { start: month_of(@start.first_day()), phases },
    contract: @contract,
    abandoned_on: before?.abandoned_on,
  }
}

// A delay that's typed into the form shifts no deadline either.
pub proof fn retyping_the_schedule_keeps_the_contract(
  parcel: Parcel,
  start: Start,
  stages: List<StageEntry>,
  is_mistake: Bool,
  now: Month,
) {
  require stages.size == Stage.all.size
  claim ParcelEntry { ..entry_for(parcel), start, stages, is_mistake }.parcel(
    parcel.id, parcel, now,
  ).contract == parcel.contract
}

// A delay that's typed for the stage under way gives no money back, and costs none yet.
pub proof fn a_typed_delay_keeps_what_was_spent(
  parcel: Parcel,
  entry: ParcelEntry,
  stage: Stage,
  now: EnteredMonth,
) {
  spec (shown, at) = (entry_for(parcel), Int(stage))

  require parcel.schedule.stage_in(now) == some(stage) and not entry.is_mistake
  require entry.start == shown.start and entry.stages.size == Stage.all.size
  require entry.stages[at].months >= shown.stages[at].months
  require entry.stages[at].cost == shown.stages[at].cost
  require every i in 0..at { entry.stages[i] == shown.stages[i] }

  spec saved = entry.parcel(parcel.id, parcel, now)
  claim every month in 0..=now { saved.schedule.has_same_past(parcel.schedule, month) }
}

pub proof fn renaming_changes_only_the_name(parcel: Parcel, name: Name, now: Month) {
  spec saved = ParcelEntry { ..entry_for(parcel), name }.parcel(parcel.id, parcel, now)
  claim saved == Parcel { ..parcel, name: saved.name }
}

test "saving a form that wasn't touched changes nothing" (parcel: Parcel, now: EnteredMonth) {
  expect entry_for(parcel).parcel(parcel.id, parcel, now)
    == Parcel { ..parcel, name: parcel.name.trim() }
}
