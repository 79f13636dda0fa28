// What walking away from a parcel with several phases loses, and what it keeps.
import clock { FakeClock }
import test_tabs { BrowserTab }
import ../rules/examples { month }
import ../rules/supply { outlook }
import ../testing/figures { available_in, overview, read_all, ready_months, sums_asked }
import ../testing/steps { change_parcel, show_parcel }
import ../testing/visits { abandon_oak_on, come_back_on, open_oak, stored_board }

with Clock = FakeClock(), test_tabs

const kept_40 = "Of this, $2,140,444 went into the 40 lots you keep."
const kept_70 = "Of this, $3,645,777 went into the 70 lots you keep."

fn loss(tab: BrowserTab) -> List<Text> { read_all(tab, ".details .total dd") }

test "the loss and the lots kept follow the phases" {
  (today, lost, kept, committed) = each(
    ("2027-08-31", "$3,116,000", none, "$3.12M"),
    ("2027-09-01", "$3,316,000", some(kept_40), "$3.32M"),
    ("2027-12-31", "$3,316,000", some(kept_40), "$3.32M"),
    ("2028-01-01", "$3,516,000", some(kept_40), "$3.52M"),
    ("2028-04-01", "$4,116,000", some(kept_70), "$4.12M"),
  )

  tab = open_oak(today)
  expect loss(tab) == if kept is some(line) { [lost, line] } else { [lost] }
  expect overview(tab).committed == committed
}

test "a parcel is open until its last phase ends" {
  (today, committed) = each(("2028-10-31", "$4.52M"), ("2028-11-01", "$0"))
  tab = open_oak(today)
  expect tab.is_visible("Abandon parcel") == (today == "2028-10-31")
  expect overview(tab).committed == committed
}

test "abandoning keeps the finished phase, and restoring takes the work never to have stopped" {
  var tab = abandon_oak_on("2028-02-08")
  expect loss(tab) == ["$3,716,000", kept_40] and read_all(tab, ".impact .total dd") == loss(tab)
  expect available_in(tab, "Feb 2028") == 15
  expect read_all(tab, ".impact li") == ["Alder loses 50 sales, May 2028 to Feb 2029"]
  tab = come_back_on(tab, "2028-04-08")
  show_parcel(tab, "Oak")
  expect loss(tab) == ["$3,716,000", kept_40] and available_in(tab, "Apr 2028") == 5
  tab.click("Restore")
  expect available_in(tab, "Apr 2028") == 35
}

test "a correction can keep another phase, but never the last" {
  tab = abandon_oak_on("2028-02-08")
  change_parcel(tab, "Oak", [("Offer starts", "2025-06")])
  expect sums_asked(tab) == ["$3,716,000", "$4,616,000"]
  tab.click("Save it")
  expect ready_months(tab) == ["Sep 2026", "Apr 2027", "Nov 2027"]
  expect read_all(tab, ".phase-lots") == [
    "40 lots, ready Sep 2026",
    "30 lots, ready Apr 2027",
    "20 lots given up, planned for Nov 2027",
  ]
  expect loss(tab) == ["$4,616,000", kept_70] and available_in(tab, "Feb 2028") == 0

  // January 2027's count has phase 1, and only phase 2 arrives after it.
  board = stored_board(tab)
  months = outlook(board.towns[0], board.parcels, month("2027-01"), month("2030-01"))
  expect months.filter(it => it.new_lots > 0).map(it => (it.month, it.new_lots))
    == [(month("2027-04"), 30)]
}
