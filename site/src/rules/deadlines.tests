import ./examples { day, orchard }

test "an early closing takes later deposits off the list, though the contract still has them" {
  parcel = orchard("2026-08")
  expect deadlines_of(parcel).size == 7
  expect upcoming([parcel], day("2027-03-21")).map(it => it.amount) == [100_000, 1_850_000]
  expect upcoming([parcel], day("2027-05-01")).is_empty()
}
