import test_tabs
import ../testing/figures { read_all }
import ../testing/visits { open_board }

with test_tabs

test "the legend names each shade and mark, in order" {
  expect read_all(open_board(), ".legend li") == [
    "Offer", "Investigation", "Permits", "Purchase", "Site work", "Wait", "Finished lots",
    "Missed sales", "Deposit turns nonrefundable", "Closing deadline",
  ]
}
