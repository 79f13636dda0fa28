import ./examples { day, orchard }

test "a year's payments run to the end of the twelfth month" {
  // This closes in February 2028, and the next one closes a month too late to count.
  expect to_pay_in_a_year(orchard("2027-06"), day("2027-03-01")) == 2_000_000 - 150_000 + 116_000
  expect to_pay_in_a_year(orchard("2027-07"), day("2027-03-01")) == 200_000 + 111_000
}

test "a month's delay puts the last deposit at risk before the permits are in" {
  expect committed_before_permits(orchard("2026-12")) == 150_000 + 111_000
  expect committed_before_permits(orchard("2027-01")) == 350_000 + 111_000
}

test "the totals keep an old loss as it was, and leave out finished parcels" {
  abandoned = Parcel { ..orchard(), abandoned_on: day("2027-02-10") }
  expect totals([orchard(), abandoned, orchard("2025-01")], day("2027-03-01"))
    == Totals { committed: 71_000, refundable: 100_000, lost: 61_000 }
}

test "what's left to pay is never negative, or more than the whole deal" (
  parcel: Parcel,
  today: Day,
) {
  whole = parcel.contract.price + parcel.schedule.total_cost()
  expect 0 <= to_pay_in_a_year(parcel, today) <= whole - parcel.paid_by(today)
}
