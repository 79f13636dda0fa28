import ../examples { day, month, orchard, phased_oak }

test "an abandoned parcel stays as it was left" {
  var parcel = orchard()
  parcel.abandon(day("2027-03-01"), day("2027-03-01"))
  parcel.abandon(day("2027-04-01"), day("2027-04-01"))
  parcel.delay(:whole, 3, month("2027-04"))
  expect parcel == Parcel { ..orchard(), abandoned_on: day("2027-03-01") }
}

test "finished lots can't be abandoned" {
  var parcel = orchard()
  parcel.abandon(day("2027-12-01"), day("2027-12-01"))
  expect not parcel.is_abandoned()
}

test "an earlier day is recorded, unless a phase has been finished since" {
  (entered, today, refusal) = each(
    ("2027-01-22", "2027-01-22", none),
    ("2027-01-23", "2027-01-22", some(Refusal.after_today)),
    ("2099-12-31", "2028-04-01", some(Refusal.after_today)),
    ("2000-01-01", "2027-08-31", none),
    ("2027-08-31", "2027-09-01", some(Refusal.before_finished_phase(0))),
    ("2027-09-01", "2028-03-31", none),
    ("2027-01-19", "2028-04-01", some(Refusal.before_finished_phase(1))),
    ("2028-03-31", "2028-04-01", some(Refusal.before_finished_phase(1))),
    ("2028-04-01", "2028-10-31", none),
  )

  var oak = phased_oak()
  expect oak.refusal_of(day(entered), day(today)) == refusal
  oak.abandon(day(entered), day(today))
  expect oak.abandoned_on == if refusal is none { some(day(entered)) } else { none }
}

test "a finished parcel can't be abandoned as of a day when it was open" {
  var parcel = orchard()
  parcel.abandon(day("2027-11-30"), day("2027-12-01"))
  expect not parcel.is_abandoned()
}

test "the last phase is never kept, even if it was ready before the day of abandoning" {
  expect orchard().kept_on(day("2030-01-01")) is none
  expect phased_oak().kept_on(day("2030-01-01")) == Kept { lots: 70, cost: 3_645_777 }
}

test "the share of the largest sums is exact" {
  var oak = phased_oak()
  oak.contract.price = 10_000_000_000
  for edit work in oak.schedule.stages { work.cost = 10_000_000_000 }
  oak.schedule.phases[0].lots = 99_949
  expect oak.kept_on(day("2027-09-01")) == Kept { lots: 99_949, cost: 49_976_199_749 }
}
