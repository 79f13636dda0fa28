// The dates in the contracts, as one list.
import time
import ./calendar { month_of }
import ./parcel { Parcel }

pub table Kind  | label: Str {
  due           | "Deposit due"
  nonrefundable | "Turns nonrefundable"
  closing       | "Closing deadline"
}

pub data Deadline { day: time.Date, kind: Kind, amount: Int, parcel_id: Int }

// At closing, the amount is the part of the price that the deposits haven't paid. A deposit's date
// that falls after the planned closing is left out, since the land is paid for by then.
pub fn deadlines_of(parcel: Parcel) -> List<Deadline> {
  parcel_id = parcel.id
  var found = List<Deadline>()
  for deposit in parcel.contract.deposits {
    amount = deposit.amount
    found.push(Deadline { day: deposit.due, kind: :due, amount, parcel_id })
    found.push(Deadline {
      day: deposit.nonrefundable_from,
      kind: :nonrefundable,
      amount,
      parcel_id,
    })
  }

  found.retain(deadline => month_of(deadline.day) <= parcel.closing())
  balance = parcel.contract.price - found.filter(it => it.kind == :due).sum(it => it.amount)
  found.push(Deadline { day: parcel.contract.close_by, kind: :closing, amount: balance, parcel_id })
  found.sorted_by(deadline => deadline.day)
}

// The dates that still call for a decision, soonest first. A closing deadline that has been missed
// stays on the list until the parcel closes or is abandoned.
pub fn upcoming(parcels: [Parcel], today: time.Date) -> List<Deadline> {
  parcels
    .filter(parcel => parcel.is_active() and not parcel.has_closed(today))
    .flat_map(deadlines_of)
    .filter(deadline => deadline.day >= today or deadline.kind == :closing)
    .sorted_by(deadline => deadline.day)
}
