import ./examples { day, orchard }

test "an early closing takes later deposits off the list, though the contract still has them" {
  parcel = orchard("2026-08")
  expect deadlines_of(parcel).size == 7
  expect upcoming([parcel], day("2027-03-21")).map(it => it.amount) == [100_000, 1_850_000]
  expect upcoming([parcel], day("2027-05-01")).is_empty()
}

test "twin deposits are both listed, from their own day up to the last day before closing" {
  var parcel = orchard()
  deposit = Deposit { amount: 7, due: day("2027-03-01"), nonrefundable_from: day("2027-08-31") }
  too_late = Deposit { amount: 9, due: day("2027-02-28"), nonrefundable_from: day("2027-09-01") }
  parcel.contract.deposits = [deposit, too_late, deposit]
  expect upcoming([parcel], day("2027-03-01")).map(it => "{it.day} {it.kind.name} {it.amount}") == [
    "2027-03-01 due 7",
    "2027-03-01 due 7",
    "2027-08-31 nonrefundable 7",
    "2027-08-31 nonrefundable 7",
    "2027-09-15 closing 1999977",
  ]
}
