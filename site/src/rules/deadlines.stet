// The dates in the contracts, as one list.
import time
import ./calendar { Day, last_day_of, month_of }
import ./contract { Deposit }
import ./parcel { Parcel }

pub table Kind  | label: Str {
  due           | "Deposit due"
  nonrefundable | "Turns nonrefundable"
  closing       | "Closing deadline"
}

pub data Deadline { day: time.Date, kind: Kind, amount: Int, parcel_id: Int }

// A deposit turns nonrefundable as its day begins, but there's the whole of a day to pay or to
// close.
pub fn Deadline.has_passed(self, today: time.Date) -> Bool {
  if @kind == :nonrefundable { @day <= today } else { @day < today }
}

spec fn times_in_deposits(deposits: [Deposit], deadline: Deadline) -> Int {
  (day, amount) = (deadline.day, deadline.amount)
  match deadline.kind {
    :due => deposits.count(it => it.due == day and it.amount == amount)
    :nonrefundable => deposits.count(it => it.nonrefundable_from == day and it.amount == amount)
    :closing => 0
  }
}

// The part of the price that the deposits won't have paid by closing.
spec fn left_at_closing(parcel: Parcel) -> Int {
  paid = parcel.contract.deposits.filter(it => month_of(it.due) <= parcel.closing())
  parcel.contract.price - paid.sum(it => it.amount)
}

// How many times a parcel's contract has this date, with this amount.
spec fn times_in_contract(parcel: Parcel, deadline: Deadline) -> Int {
  if deadline.parcel_id != parcel.id { return 0 }
  if deadline.kind != :closing { return times_in_deposits(parcel.contract.deposits, deadline) }
  is_ours = deadline.day == parcel.contract.close_by and deadline.amount == left_at_closing(parcel)
  if is_ours { 1 } else { 0 }
}

spec fn are_soonest_first(deadlines: [Deadline]) -> Bool {
  every i in 1..deadlines.size { deadlines[i - 1].day <= deadlines[i].day }
}

pub fn deadlines_of(parcel: Parcel) -> List<Deadline> {
  claim every deadline: Deadline {
    result.count_of(deadline) == times_in_contract(parcel, deadline)
  }

  claim are_soonest_first(result)

  parcel_id = parcel.id
  var found = List<Deadline>()
  for at, deposit in parcel.contract.deposits {
    invariant every deadline: Deadline {
      found.count_of(deadline)
        == if deadline.parcel_id == parcel_id {
          times_in_deposits(parcel.contract.deposits[..at], deadline)
        } else {
          0
        }
    }

    amount = deposit.amount
    found.push(Deadline { day: deposit.due, kind: :due, amount, parcel_id })
    found.push(Deadline {
      day: deposit.nonrefundable_from,
      kind: :nonrefundable,
      amount,
      parcel_id,
    })
  }

  balance = parcel.contract.price - parcel.contract.paid_on(last_day_of(parcel.closing()))
  prove balance == left_at_closing(parcel)
  found.push(Deadline { day: parcel.contract.close_by, kind: :closing, amount: balance, parcel_id })
  found.sorted_by(deadline => deadline.day)
}

// A deposit's dates don't matter once the land is paid for. A closing deadline that has been missed
// matters until the parcel closes or is abandoned.
fn Deadline.is_ahead(self, parcel: Parcel, today: time.Date) -> Bool {
  @kind == :closing or (@day >= today and month_of(@day) <= parcel.closing())
}

// Whether a date can still cost anything.
spec fn still_matters(parcel: Parcel, deadline: Deadline, today: time.Date) -> Bool {
  site_work = parcel.schedule.phase_start(0)
  parcel.abandoned_on is none
    and month_of(today) < site_work
    and (deadline.kind == :closing
      or (today <= deadline.day and month_of(deadline.day) < site_work))
}

spec fn times_ahead(parcels: [Parcel], deadline: Deadline, today: time.Date) -> Int {
  parcels.sum(parcel => {
    if still_matters(parcel, deadline, today) { times_in_contract(parcel, deadline) } else { 0 }
  })
}

// The dates that still call for a decision, soonest first.
pub fn upcoming(parcels: [Parcel], today: time.Date) -> List<Deadline> {
  // Each is listed as often as the contracts have it, with its amount, and nothing else is.
  claim every deadline: Deadline {
    result.count_of(deadline) == times_ahead(parcels, deadline, today)
  }

  claim are_soonest_first(result)

  var found = List<Deadline>()
  for at, parcel in parcels {
    invariant every deadline: Deadline {
      found.count_of(deadline) == times_ahead(parcels[..at], deadline, today)
    }

    if parcel.is_abandoned() or parcel.has_closed(today) { continue }
    found.append(deadlines_of(parcel).filter(it => it.is_ahead(parcel, today)))
  }

  found.sorted_by(deadline => deadline.day)
}

// No deposit turns nonrefundable without warning: if waiting a day would forfeit it, it's listed.
pub proof fn no_deposit_is_forfeited_unannounced(
  parcels: [Parcel],
  parcel: Parcel,
  deposit: Deposit,
  today: Day,
) {
  spec day = deposit.nonrefundable_from

  require parcels.has(parcel)
    and not parcel.is_abandoned()
    and parcel.contract.deposits.has(deposit)
  require today <= day and not parcel.has_closed(day)

  claim upcoming(parcels, today)
    .has(Deadline { day, kind: :nonrefundable, amount: deposit.amount, parcel_id: parcel.id })
}
