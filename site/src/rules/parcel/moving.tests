import ../examples { day, month, orchard }

test "a delay leaves the contract alone, so the closing can become late" {
  var parcel = orchard()
  parcel.delay(:whole, 1, month("2027-03"))
  expect parcel.months_late() == 0
  parcel.delay(:end_of(:stage(:permits)), 2, month("2027-03"))
  expect parcel.months_late() == 2
  expect parcel.contract == orchard().contract
}

test "a late closing is flagged until the parcel closes or is abandoned" {
  var parcel = orchard("2027-03")
  expect parcel.will_close_late(day("2027-11-30"))
  expect not parcel.will_close_late(day("2027-12-01"))
  parcel.abandon(day("2027-04-01"), day("2027-04-01"))
  expect not parcel.will_close_late(day("2027-04-01"))
}
