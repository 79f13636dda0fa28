import ./calendar { first_month, last_month }

test "in any month, the sample has every deal and none is late" {
  board = sample_board(first_month + 27 * 12 + each(0..48))
  expect board.parcels.size == Deal.all.size
  expect board.parcels.all(parcel => parcel.months_late() == 0)
}

test "the sample opens at either end of the century" {
  months_in = each(0..30)
  for now in [first_month + months_in, last_month - months_in] {
    expect sample_board(now).parcels.size == Deal.all.size
  }
}
