import ./examples { day, month, orchard, phased_oak }

test "a deposit is refunded until the day that it becomes nonrefundable" {
  expect orchard().exit_on(day("2027-03-20"))
    == Exit { forfeited: 50_000, spent: 21_000, refunded: 100_000 }
  expect orchard().exit_on(day("2027-03-21"))
    == Exit { forfeited: 150_000, spent: 21_000, refunded: 0 }
}

test "nothing is lost before anything is paid" {
  expect orchard().exit_on(day("2026-12-09")) == Exit { forfeited: 0, spent: 0, refunded: 0 }
}

test "after closing the price is lost, with the deposits counted once" {
  expect orchard().exit_on(day("2027-08-31")).lost() == 350_000 + 111_000
  expect orchard().exit_on(day("2027-09-01")).lost() == 2_000_000 + 116_000
  expect orchard().exit_on(day("2099-12-31")).lost() == 2_000_000 + 716_000
}

test "a deposit that falls due after an early closing isn't paid on top of the price" {
  early = orchard("2026-06")
  expect early.exit_on(day("2028-01-01"))
    == Exit { forfeited: 50_000, spent: 1_950_000 + 716_000, refunded: 0 }
}

test "a delay leaves the contract alone, so the closing can become late" {
  var parcel = orchard()
  parcel.delay(:whole, 1, month("2027-03"))
  expect parcel.months_late() == 0
  parcel.delay(:end_of(:stage(:permits)), 2, month("2027-03"))
  expect parcel.months_late() == 2
  expect parcel.contract == orchard().contract
}

test "an abandoned parcel stays as it was left" {
  var parcel = orchard()
  parcel.abandon(day("2027-03-01"), day("2027-03-01"))
  parcel.abandon(day("2027-04-01"), day("2027-04-01"))
  parcel.delay(:whole, 3, month("2027-04"))
  expect parcel == Parcel { ..orchard(), abandoned_on: day("2027-03-01") }
}

test "finished lots can't be abandoned" {
  var parcel = orchard()
  parcel.abandon(day("2027-12-01"), day("2027-12-01"))
  expect parcel.is_active()
}

test "an earlier day is recorded, unless a phase has been finished since" {
  (entered, today, refusal) = each(
    ("2027-01-22", "2027-01-22", none),
    ("2027-01-23", "2027-01-22", some(Refusal.after_today)),
    ("2099-12-31", "2028-04-01", some(Refusal.after_today)),
    ("2000-01-01", "2027-08-31", none),
    ("2027-08-31", "2027-09-01", some(Refusal.before_finished_phase(0))),
    ("2027-09-01", "2028-03-31", none),
    ("2027-01-19", "2028-04-01", some(Refusal.before_finished_phase(1))),
    ("2028-03-31", "2028-04-01", some(Refusal.before_finished_phase(1))),
    ("2028-04-01", "2028-10-31", none),
  )

  var oak = phased_oak()
  expect oak.refusal_of(day(entered), day(today)) == refusal
  oak.abandon(day(entered), day(today))
  expect oak.abandoned_on == if refusal is none { some(day(entered)) } else { none }
}

test "a finished parcel can't be abandoned as of a day when it was open" {
  var parcel = orchard()
  parcel.abandon(day("2027-11-30"), day("2027-12-01"))
  expect parcel.is_active()
}

test "waiting never makes it cheaper to walk away" (parcel: Parcel, first: Day, second: Day) {
  expect parcel.exit_on(min(first, second)).lost() <= parcel.exit_on(max(first, second)).lost()
}

test "a late closing is flagged until the parcel closes or is abandoned" {
  var parcel = orchard("2027-03")
  expect parcel.will_close_late(day("2027-11-30"))
  expect not parcel.will_close_late(day("2027-12-01"))
  parcel.abandon(day("2027-04-01"), day("2027-04-01"))
  expect not parcel.will_close_late(day("2027-04-01"))
}

test "the last phase is never kept, even if it was ready before the day of abandoning" {
  expect orchard().kept_on(day("2030-01-01")) is none
  expect phased_oak().kept_on(day("2030-01-01")) == Kept { lots: 70, cost: 3_645_777 }
}

test "the share of the largest sums is exact" {
  var oak = phased_oak()
  oak.contract.price = 10_000_000_000
  for edit work in oak.schedule.stages { work.cost = 10_000_000_000 }
  oak.schedule.phases[0].lots = 99_949
  expect oak.kept_on(day("2027-09-01")) == Kept { lots: 99_949, cost: 49_976_199_749 }
}
