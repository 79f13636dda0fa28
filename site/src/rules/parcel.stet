// One land deal. Its rules are in four parts, each with its claims:
// - parcel/lots has the lots that it supplies.
// - parcel/loss has the money that it has paid, and what walking away loses.
// - parcel/moving has what a delay does, and what it leaves alone.
// - parcel/abandoning has when it can be abandoned, and what the town then keeps.
import json { Json }
import time
import ./calendar { Day, EnteredMonth, Month, last_day_of, month_of }
import ./contract { Contract }
import ./parcel_v1 { ParcelV1 }
import ./schedule { Schedule, Step, finished_phases_are_paid_for, spending_only_grows }

part parcel/lots, parcel/loss, parcel/moving, parcel/abandoning, proofs/parcel

pub type Name = Text where not it.is_blank() and it.size <= 120, "Give a short name."

pub data Parcel {
  key id: Int,
  town_id: Int,
  name: Name,
  schedule: Schedule,
  contract: Contract,
  abandoned_on: Day? = none,
}

pub Parcel is Json {
  version = 2
  fn upgrade(take saved: ParcelV1) -> Parcel { saved.as_one_phase() }
}

pub fn Parcel.is_abandoned(self) -> Bool { @abandoned_on is not none }

// Whether there's work left, which could be delayed or abandoned.
pub fn Parcel.is_open(self, now: Month) -> Bool { not @is_abandoned() and now < @schedule.ready() }

// The purchase closes at the end of this month.
pub fn Parcel.closing(self) -> Month {
  claim @schedule.step_in(result) == some(:stage(:purchase))
  claim @schedule.step_in(result + 1) == some(:phase(0))

  @schedule.end_of(:purchase) - 1
}

pub fn Parcel.has_closed(self, day: time.Date) -> Bool {
  // The land is bought by the first day of site work, and not before.
  claim result == (month_of(day) >= @schedule.phase_start(0))

  @closing() < month_of(day)
}
