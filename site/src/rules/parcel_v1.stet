// A parcel as it was saved before site work had phases.
import json { Json }
import ./calendar { Day, EnteredMonth }
import ./contract { Contract }
import ./parcel { Name, Parcel }
import ./schedule { Lots, Phase, Schedule, Work }

// `phases` has the four stages, and then the site work.
pub data ScheduleV1 { start: EnteredMonth, phases: [Work; 5] }

pub data ParcelV1 {
  key id: Int,
  town_id: Int,
  name: Name,
  lots: Lots,
  schedule: ScheduleV1,
  contract: Contract,
  abandoned_on: Day? = none,
}

pub ParcelV1 is Json

pub fn ParcelV1.as_one_phase(self) -> Parcel {
  works = @schedule.phases
  Parcel {
    id: @id,
    town_id: @town_id,
    name: @name,
    schedule: Schedule {
      start: @schedule.start,
      stages: [works[0], works[1], works[2], works[3]],
      phases: [Phase { id: 0, wait: 0, lots: @lots, work: works[4] }],
    },
    contract: @contract,
    abandoned_on: @abandoned_on,
  }
}
