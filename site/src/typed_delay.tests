// What a new length in a parcel's form does to the money spent.
import clock { FakeClock }
import test_tabs { css }
import ./rules/examples { phased_board, spreads }
import ./testing/figures { lost_shown, read_all, ready, ready_months, spent_and_lost, sums_asked }
import ./testing/old_saves { one_phase_board }
import ./testing/steps { change_parcel, edit_parcel, mistake, show_parcel }
import ./testing/visits { come_back_on, open_on, stored_board }

with Clock = FakeClock(), test_tabs

test "a typed delay keeps the money spent, as the + button does" {
  var tab = open_on("2027-01-08", one_phase_board())
  show_parcel(tab, "Oak")
  expect spent_and_lost(tab) == ("$86,000", "$136,000")
  if each(true, false) {
    for _ in 0..4 { tab.click("Lengthen Permits") }
  } else {
    change_parcel(tab, "Oak", [("Permits months", "8")])
  }

  expect not tab.is_visible(css("dialog"))
  expect spent_and_lost(tab) == ("$86,000", "$136,000") and ready(tab, "Oak") == "Jan 2028"
  tab = come_back_on(tab, "2027-02-08")
  show_parcel(tab, "Oak")
  expect spent_and_lost(tab) == ("$106,000", "$256,000")
}

test "a mistyped length spreads its cost anew, and the box is unticked the next time" {
  tab = open_on("2027-01-08", one_phase_board())
  edit_parcel(tab, "Oak", [("Permits months", "8")])
  expect not tab.is_checked(mistake)
  tab.click(mistake)
  tab.click("Save")
  tab.click("Save it")
  expect spent_and_lost(tab) == ("$56,000", "$106,000")
  tab.click("Edit")
  expect not tab.is_checked(mistake)
  tab.click(mistake)
  tab.click("Cancel")
  tab.click("Edit")
  expect not tab.is_checked(mistake)
}

test "the box leaves alone a length that wasn't retyped" {
  tab = open_on("2027-01-08", one_phase_board())
  change_parcel(tab, "Oak", [("Permits months", "8")])
  edit_parcel(tab, "Oak", [("Site work months", "12")])
  tab.click(mistake)
  tab.click("Save")
  expect spreads(stored_board(tab).parcels[0].schedule) == [1, 3, 4, 1, 12]
}

test "a stage that was taken to be over can still be delayed" {
  tab = open_on("2027-03-08", one_phase_board())
  show_parcel(tab, "Oak")
  expect lost_shown(tab) == "$2,116,000"
  change_parcel(tab, "Oak", [("Permits months", "8")])
  expect sums_asked(tab) == ["$2,116,000", "$256,000"]
  tab.click("Save it")
  expect spent_and_lost(tab) == ("$106,000", "$256,000")
  tab.click("Close details")
  expect read_all(tab, ".coming-up .what small") == ["Closing deadline"]
}

test "a stage that hasn't begun has its cost spread over its new length" {
  tab = open_on(each("2027-01-08", "2027-03-31"), one_phase_board())
  change_parcel(tab, "Oak", [("Site work months", "12")])
  expect not tab.is_visible(css("dialog"))
  tab.click("Month by month")
  expect read_all(tab, ".later > div > *").chunks(2).any(it => it == ["Apr 30, 2027", "$2,216,000"])
}

test "a new cost is the whole stage's, including the months that were paid" {
  tab = open_on("2027-01-08", one_phase_board())
  change_parcel(tab, "Oak", [("Site work months", "12")])
  change_parcel(tab, "Oak", [("Permits months", "8"), ("Permits cost", "100000")])
  expect sums_asked(tab) == ["$136,000", "$151,000"]
  tab.click("Save it")
  expect spent_and_lost(tab) == ("$101,000", "$151,000")
}

test "whether a stage has begun goes by the parcel as it was before the save" {
  tab = open_on("2027-01-08", one_phase_board())
  change_parcel(tab, "Oak", [("Investigation months", "12"), ("Permits months", "8")])
  tab.click("Save it")
  expect spreads(stored_board(tab).parcels[0].schedule) == [1, 3, 4, 1, 6]
  tab.click("Undo")
  change_parcel(tab, "Oak", [("Offer starts", "2026-01"), ("Site work months", "12")])
  tab.click("Save it")
  expect spreads(stored_board(tab).parcels[0].schedule) == [1, 3, 4, 1, 12]
}

test "for work that hasn't begun, the + button and the form give different later losses" {
  (is_typed, lost_in_september) = each((false, "$3,316,000"), (true, "$2,516,000"))
  var tab = open_on("2027-01-22", phased_board())
  if is_typed {
    change_parcel(tab, "Oak", [("Phase 1 months", "18")])
  } else {
    show_parcel(tab, "Oak")
    for _ in 0..12 { tab.click("Lengthen Phase 1") }
  }

  expect not tab.is_visible(css("dialog")) and lost_shown(tab) == "$236,000"
  expect ready_months(tab) == ["Sep 2028", "Apr 2029", "Nov 2029"]
  tab = come_back_on(tab, "2027-09-30")
  show_parcel(tab, "Oak")
  expect lost_shown(tab) == lost_in_september
}
