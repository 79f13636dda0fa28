import ./calendar { first_month }

test "in any month, the sample has every deal and none is late" {
  board = sample_board(first_month + 27 * 12 + each(0..48))
  expect board.parcels.size == Deal.all.size
  expect board.parcels.all(parcel => parcel.months_late() == 0)
}
