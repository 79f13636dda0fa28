// The dates in the contracts, as one list.
import time
import ./calendar { last_day_of, month_of }
import ./parcel { Parcel }

pub table Kind  | label: Str {
  due           | "Deposit due"
  nonrefundable | "Turns nonrefundable"
  closing       | "Closing deadline"
}

pub data Deadline { day: time.Date, kind: Kind, amount: Int, parcel_id: Int }

// At closing, the amount is the part of the price that the deposits won't have paid.
pub fn deadlines_of(parcel: Parcel) -> List<Deadline> {
  parcel_id = parcel.id
  var found = List<Deadline>()
  for deposit in parcel.contract.deposits {
    amount = deposit.amount
    found.push(Deadline { day: deposit.due, kind: :due, amount, parcel_id })
    found.push(Deadline {
      day: deposit.nonrefundable_from,
      kind: :nonrefundable,
      amount,
      parcel_id,
    })
  }

  balance = parcel.contract.price - parcel.contract.paid_on(last_day_of(parcel.closing()))
  found.push(Deadline { day: parcel.contract.close_by, kind: :closing, amount: balance, parcel_id })
  found.sorted_by(deadline => deadline.day)
}

// A deposit's dates don't matter once the land is paid for. A closing deadline that has been missed
// matters until the parcel closes or is abandoned.
fn Deadline.is_ahead(self, parcel: Parcel, today: time.Date) -> Bool {
  @kind == :closing or (@day >= today and month_of(@day) <= parcel.closing())
}

// The dates that still call for a decision, soonest first.
pub fn upcoming(parcels: [Parcel], today: time.Date) -> List<Deadline> {
  parcels
    .filter(parcel => parcel.is_active() and not parcel.has_closed(today))
    .flat_map(parcel => deadlines_of(parcel).filter(it => it.is_ahead(parcel, today)))
    .sorted_by(deadline => deadline.day)
}
