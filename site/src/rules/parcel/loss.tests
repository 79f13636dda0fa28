import ../examples { day, orchard }

test "a deposit is refunded until the day that it becomes nonrefundable" {
  expect orchard().exit_on(day("2027-03-20"))
    == Exit { forfeited: 50_000, spent: 21_000, refunded: 100_000 }
  expect orchard().exit_on(day("2027-03-21"))
    == Exit { forfeited: 150_000, spent: 21_000, refunded: 0 }
}

test "nothing is lost before anything is paid" {
  expect orchard().exit_on(day("2026-12-09")) == Exit { forfeited: 0, spent: 0, refunded: 0 }
}

test "after closing the price is lost, with the deposits counted once" {
  expect orchard().exit_on(day("2027-08-31")).lost() == 350_000 + 111_000
  expect orchard().exit_on(day("2027-09-01")).lost() == 2_000_000 + 116_000
  expect orchard().exit_on(day("2099-12-31")).lost() == 2_000_000 + 716_000
}

test "a deposit that falls due after an early closing isn't paid on top of the price" {
  early = orchard("2026-06")
  expect early.exit_on(day("2028-01-01"))
    == Exit { forfeited: 50_000, spent: 1_950_000 + 716_000, refunded: 0 }
}
