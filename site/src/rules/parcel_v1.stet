// A parcel as it was saved before site work had phases.
import json { Json }
import ./calendar { Day, EnteredMonth, Month }
import ./contract { Contract }
import ./parcel { Name, Parcel }
import ./schedule { Lots, Phase, Schedule, Stage, Work }

// `phases` has the four stages, and then the site work.
pub data ScheduleV1 { start: EnteredMonth, phases: [Work; 5] }

pub data ParcelV1 {
  key id: Int,
  town_id: Int,
  name: Name,
  lots: Lots,
  schedule: ScheduleV1,
  contract: Contract,
  abandoned_on: Day? = none,
}

pub ParcelV1 is Json

pub fn ParcelV1.as_one_phase(self) -> Parcel {
  works = @schedule.phases
  Parcel {
    id: @id,
    town_id: @town_id,
    name: @name,
    schedule: Schedule {
      start: @schedule.start,
      stages: [works[0], works[1], works[2], works[3]],
      phases: [Phase { id: 0, wait: 0, lots: @lots, work: works[4] }],
    },
    contract: @contract,
    abandoned_on: @abandoned_on,
  }
}

// What had been paid for the work when a month began, as the earlier page worked it out.
spec fn ScheduleV1.due_before(self, month: Month) -> Int {
  range_list(0, 5)
    .sum(i => @phases[i].due_after(month - @start - @phases[..i].sum(it => it.months)))
}

// An old parcel has the same dates, has paid the same in every month, and supplies the same lots.
pub proof fn one_phase_gives_the_old_figures(saved: ParcelV1, after: Month, month: Month) {
  spec (parcel, was) = (saved.as_one_phase(), saved.schedule)
  spec ready = was.start + was.phases.sum(work => work.months)
  claim (parcel.id, parcel.town_id, parcel.name) == (saved.id, saved.town_id, saved.name)
  claim parcel.contract == saved.contract and parcel.abandoned_on == saved.abandoned_on
  claim every stage: Stage {
    parcel.schedule.end_of(stage)
      == was.start + was.phases[..Int(stage) + 1].sum(work => work.months)
  }

  claim parcel.schedule.start == was.start and parcel.schedule.ready() == ready
  claim parcel.schedule.due_before(month) == was.due_before(month)
  claim parcel.lots_supplied(after, month)
    == if saved.abandoned_on is none and after < ready <= month { saved.lots } else { 0 }
}
