// The money that a parcel ties up as time goes on.
import time
import ./calendar { Month, last_day_of, month_of }
import ./parcel { Parcel }

// What's still to be paid after today, in this month and the eleven that follow.
pub fn to_pay_in_a_year(parcel: Parcel, today: time.Date) -> Int {
  if not parcel.is_active() { return 0 }
  last = month_of(today) + 11
  contract = parcel.contract
  for_land = if parcel.closing() <= last {
    contract.price
  } else {
    contract.paid_on(last_day_of(last))
  }

  for_land + parcel.schedule.spent_before(last + 1) - parcel.paid_by(today)
}

// What walking away would lose if the permits were refused on their last day. A delay raises this,
// since deposits go on becoming nonrefundable while the answer is awaited.
pub fn committed_before_permits(parcel: Parcel) -> Int {
  end = parcel.schedule.end_of(:permits)
  parcel.contract.nonrefundable_on(last_day_of(end - 1)) + parcel.schedule.spent_before(end)
}

// The money in deals that are still open, and what the abandoned ones have lost.
pub data Totals { committed: Int = 0, refundable: Int = 0, lost: Int = 0 }

pub fn totals(parcels: [Parcel], today: time.Date) -> Totals {
  var sum = Totals {}
  for parcel in parcels {
    if parcel.abandoned_on is some(day) {
      sum.lost += parcel.exit_on(day).lost()
    } else if parcel.is_open(month_of(today)) {
      exit = parcel.exit_on(today)
      sum.committed += exit.lost()
      sum.refundable += exit.refunded
    }
  }

  sum
}
