// The money that a parcel ties up as time goes on.
import time
import ./calendar { Day, Month, last_day_of, month_of }
import ./parcel { Parcel }

// What's still to be paid after today, in this month and the eleven that follow.
pub fn to_pay_in_a_year(parcel: Parcel, today: time.Date) -> Int {
  // It's what will have been paid when the twelfth month ends, less what has been paid already.
  spec next_year = month_of(today) + 12
  spec deposits = parcel.contract.deposits.filter(deposit => month_of(deposit.due) < next_year)
  spec land = if parcel.schedule.end_of(:purchase) <= next_year {
    parcel.contract.price
  } else {
    deposits.sum(deposit => deposit.amount)
  }

  claim if parcel.abandoned_on is none {
    parcel.paid_by(today) + result == land + parcel.schedule.due_before(next_year)
  } else {
    result == 0
  }

  if parcel.is_abandoned() { return 0 }
  last = month_of(today) + 11
  contract = parcel.contract
  for_land = if parcel.closing() <= last {
    contract.price
  } else {
    contract.paid_on(last_day_of(last))
  }

  prove for_land == land
  for_land + parcel.schedule.spent_before(last + 1) - parcel.paid_by(today)
}

// What walking away would lose if the permits were refused on their last day. A delay raises this,
// since deposits go on becoming nonrefundable while the answer is awaited.
pub fn committed_before_permits(parcel: Parcel) -> Int {
  spec schedule = parcel.schedule
  spec nonrefundable = parcel.contract.deposits.filter(deposit => {
    month_of(deposit.nonrefundable_from) < schedule.start_of(:purchase)
  })

  claim result
    == nonrefundable.sum(deposit => deposit.amount)
      + schedule.work(:offer).cost
      + schedule.work(:investigation).cost
      + schedule.work(:permits).cost

  end = parcel.schedule.end_of(:permits)
  for_land = parcel.contract.nonrefundable_on(last_day_of(end - 1))
  prove for_land == nonrefundable.sum(deposit => deposit.amount)
  prove every at in 0..schedule.phases.size { schedule.phase_due_before(at, end) == 0 }
  prove range_list(0, schedule.phases.size).sum(at => schedule.phase_due_before(at, end)) == 0
  for_land + parcel.schedule.spent_before(end)
}

// The money in deals that are still open, and what the abandoned ones have lost.
pub data Totals { committed: Int = 0, refundable: Int = 0, lost: Int = 0 }

// What a parcel has lost, which depends on the day that it was abandoned and not on today.
spec fn loss_of(parcel: Parcel) -> Int {
  if parcel.abandoned_on is some(day) { parcel.loss_on(day) } else { 0 }
}

spec fn is_under_way(parcel: Parcel, today: time.Date) -> Bool {
  parcel.abandoned_on is none and month_of(today) < parcel.schedule.ready()
}

pub fn totals(parcels: [Parcel], today: time.Date) -> Totals {
  claim result.lost == parcels.sum(loss_of)
  claim result.committed == parcels.sum(parcel => {
    if is_under_way(parcel, today) { parcel.loss_on(today) } else { 0 }
  })

  claim result.refundable == parcels.sum(parcel => {
    if is_under_way(parcel, today) { parcel.refund_on(today) } else { 0 }
  })

  var sum = Totals {}
  for parcel in parcels {
    if parcel.abandoned_on is some(day) {
      sum.lost += parcel.exit_on(day).lost()
    } else if parcel.is_open(month_of(today)) {
      exit = parcel.exit_on(today)
      sum.committed += exit.lost()
      sum.refundable += exit.refunded
    }
  }

  sum
}

// Time adds nothing to a loss, though the contract's later deposits would have turned
// nonrefundable.
pub proof fn a_loss_stays_fixed(parcels: [Parcel], today: Day, another_day: Day) {
  claim totals(parcels, another_day).lost == totals(parcels, today).lost
}
