import clock as device_clock { FakeClock }
import test_tabs { css }
import ../rules/examples { phased_board, spreads, two_towns }
import ../testing/figures {
  ExitShown, exit_shown, lost_shown, overview, read_all, ready, ready_months, spent_and_lost,
  sums_asked,
}
import ../testing/old_saves { one_phase_board }
import ../testing/steps {
  add_birch, change_parcel, delete_parcel, edit_parcel, mistake, show_parcel,
}
import ../testing/visits { come_back_on, open_board, open_on, stored_board, stored_schedule }

with Clock = FakeClock(), test_tabs

test "a new parcel supplies its town, and its deposit is counted" {
  tab = open_board()
  tab.click("Add parcel")
  tab.type("Name", "Hilltop")
  tab.type("Town", "Birch")
  tab.type("Lots", "30")
  tab.type("Offer starts", "2027-02")
  tab.type("Offer cost", "700")
  tab.type("Permits months", "2")
  tab.type("Land price ($)", "900,000")
  tab.type("Must close by", "2027-12-01")
  tab.click("Add a deposit")
  tab.type("Deposit 1 ($)", "9000")
  tab.type("Deposit 1 due", "2027-02-01")
  tab.type("Deposit 1 nonrefundable from", "2027-03-01")
  tab.click("Save")
  expect ready(tab, "Hilltop") == "Jun 2028"
  expect read_all(tab, "[aria-label=Birch] .arrival") == ["+30"]
  tab.click("Hilltop")
  expect exit_shown(tab)
    == ExitShown { deposits: "$9,000", spent: "$700", lost: "$9,700", refunded: "$0" }
}

test "a mistake is explained, and isn't saved" {
  (field, text, message) = each(
    ("Lots", "0", "Give 1 to 100,000 lots."),
    ("Permits months", "0", "Give 1 to 120 months."),
    ("Must close by", "0027-09-15", "Enter the year in full."),
    ("Must close by", "1927-09-15", "Give a date from 2000 to 2099."),
    ("Land price ($)", "349999", "The deposits come to more than the price."),
    ("Deposit 2 due", "2027-03-22", "A deposit can't become nonrefundable before it's paid."),
  )

  tab = open_board()
  edit_parcel(tab, "Orchard")
  tab.type(field, text)
  tab.click("Save")
  expect tab.has_text(css("dialog"), message)
  tab.click("Cancel")
  expect tab.is_disabled("Undo")
  tab.click("Edit")
  expect tab.value(field) != text
}

test "an extension from the seller cures a late closing" {
  tab = open_board()
  for _ in 0..2 { tab.press_in("Move Orchard", "right") }
  expect tab.is_visible("Closes 1 month late")
  edit_parcel(tab, "Orchard")
  tab.type("Must close by", "2027-10-31")
  tab.click("Save")
  expect not tab.is_visible("Closes 1 month late")
  expect read_all(tab, ".total dd") == ["$71,000"]
}

test "a double click removes one deposit" {
  tab = open_board()
  edit_parcel(tab, "Orchard")
  tab.double_click("Remove deposit 1")
  expect tab.value("Deposit 1 ($)") == "100000"
}

test "a deleted parcel loses nothing, unlike an abandoned one" {
  tab = open_board()
  delete_parcel(tab, "Orchard")
  expect read_all(tab, ".parcel .name") == ["Meadow"]
  expect overview(tab).lost == "$0"
}

test "a new start or a new stage length leaves the contract's dates where they were" {
  (field, text) = each(("Offer starts", "2027-02"), ("Permits months", "6"))
  tab = open_board()
  edit_parcel(tab, "Orchard")
  tab.type(field, text)
  tab.click("Save")

  // A later start changes what has been spent.
  if field == "Offer starts" { tab.click("Save it") }
  expect ready(tab, "Orchard") == "Feb 2028" and tab.is_visible("Closes 1 month late")
  expect stored_board(tab).parcels.map(it => it.contract)
    == two_towns().parcels.map(it => it.contract)
}

test "renaming an abandoned parcel doesn't restore it, or change its loss" {
  tab = open_board()
  tab.click("Orchard")
  tab.click("Abandon parcel")
  tab.click("Edit")
  tab.type("Name", "Old Orchard")
  tab.click("Save")
  expect read_all(tab, "#parcel-1 .lane-label > *") == ["Old Orchard", "40 lots · Abandoned"]
  expect overview(tab).lost == "$71k"
}

test "a parcel that's moved to another town takes its lots there, unasked, in one step" {
  tab = open_on("2027-01-22", phased_board())
  add_birch(tab)
  with_birch = stored_board(tab)
  expect read_all(tab, "[aria-label=Birch] .badge") == ["Runs out Apr 2028"]
  change_parcel(tab, "Oak", [("Town", "Birch")])
  expect not tab.is_visible(css("dialog")) and lost_shown(tab) == "$236,000"
  expect read_all(tab, ".town .badge") == ["Runs out May 2027", "Covered to Dec 2029"]
  for (name, count) in [("Sep 2027", 54), ("Apr 2028", 70), ("Nov 2028", 76)] {
    expect tab.attribute(css("[aria-label=Birch] .month[data-tip^='{name}']"), "data-tip")
      == "{name}: {count} lots available, 2 sold"
  }

  // That's every month from May 2027 to December 2029.
  expect tab.count(css("[aria-label=Alder] .month[data-tip$=', 5 sales missed']")) == 32
  tab.click("Undo")
  expect read_all(tab, ".town h2, .parcel .name") == ["Alder", "Oak", "Birch"]
  expect stored_board(tab) == with_birch
}

test "a typed delay keeps the money spent, as the + button does" {
  var tab = open_on("2027-01-08", one_phase_board())
  show_parcel(tab, "Oak")
  expect spent_and_lost(tab) == ("$86,000", "$136,000")
  if each(true, false) {
    for _ in 0..4 { tab.click("Lengthen Permits") }
  } else {
    change_parcel(tab, "Oak", [("Permits months", "8")])
  }

  expect not tab.is_visible(css("dialog"))
  expect spent_and_lost(tab) == ("$86,000", "$136,000") and ready(tab, "Oak") == "Jan 2028"
  tab = come_back_on(tab, "2027-02-08")
  show_parcel(tab, "Oak")
  expect spent_and_lost(tab) == ("$106,000", "$256,000")
}

test "a mistyped length spreads its cost anew, and the box is unticked the next time" {
  tab = open_on("2027-01-08", one_phase_board())
  edit_parcel(tab, "Oak", [("Permits months", "8")])
  expect not tab.is_checked(mistake)
  tab.click(mistake)
  tab.click("Save")
  tab.click("Save it")
  expect spent_and_lost(tab) == ("$56,000", "$106,000")
  tab.click("Edit")
  expect not tab.is_checked(mistake)
  tab.click(mistake)
  tab.click("Cancel")
  tab.click("Edit")
  expect not tab.is_checked(mistake)
}

test "the box leaves alone a length that wasn't retyped" {
  tab = open_on("2027-01-08", one_phase_board())
  change_parcel(tab, "Oak", [("Permits months", "8")])
  edit_parcel(tab, "Oak", [("Site work months", "12")])
  tab.click(mistake)
  tab.click("Save")
  expect spreads(stored_schedule(tab)) == [1, 3, 4, 1, 12]
}

test "a stage that was taken to be over can still be delayed" {
  tab = open_on("2027-03-08", one_phase_board())
  show_parcel(tab, "Oak")
  expect lost_shown(tab) == "$2,116,000"
  change_parcel(tab, "Oak", [("Permits months", "8")])
  expect sums_asked(tab) == ["$2,116,000", "$256,000"]
  tab.click("Save it")
  expect spent_and_lost(tab) == ("$106,000", "$256,000")
  tab.click("Close details")
  expect read_all(tab, ".coming-up .what small") == ["Closing deadline"]
}

test "a stage that hasn't begun has its cost spread over its new length" {
  tab = open_on(each("2027-01-08", "2027-03-31"), one_phase_board())
  change_parcel(tab, "Oak", [("Site work months", "12")])
  expect not tab.is_visible(css("dialog"))
  tab.click("Month by month")
  expect read_all(tab, ".later > div > *").chunks(2).any(it => it == ["Apr 30, 2027", "$2,216,000"])
}

test "a new cost is the whole stage's, including the months that were paid" {
  tab = open_on("2027-01-08", one_phase_board())
  change_parcel(tab, "Oak", [("Site work months", "12")])
  change_parcel(tab, "Oak", [("Permits months", "8"), ("Permits cost", "100000")])
  expect sums_asked(tab) == ["$136,000", "$151,000"]
  tab.click("Save it")
  expect spent_and_lost(tab) == ("$101,000", "$151,000")
}

test "whether a stage has begun goes by the parcel as it was before the save" {
  tab = open_on("2027-01-08", one_phase_board())
  change_parcel(tab, "Oak", [("Investigation months", "12"), ("Permits months", "8")])
  tab.click("Save it")
  expect spreads(stored_schedule(tab)) == [1, 3, 4, 1, 6]
  tab.click("Undo")
  change_parcel(tab, "Oak", [("Offer starts", "2026-01"), ("Site work months", "12")])
  tab.click("Save it")
  expect spreads(stored_schedule(tab)) == [1, 3, 4, 1, 12]
}

test "for work that hasn't begun, the + button and the form give different later losses" {
  (is_typed, lost_in_september) = each((false, "$3,316,000"), (true, "$2,516,000"))
  var tab = open_on("2027-01-22", phased_board())
  if is_typed {
    change_parcel(tab, "Oak", [("Phase 1 months", "18")])
  } else {
    show_parcel(tab, "Oak")
    for _ in 0..12 { tab.click("Lengthen Phase 1") }
  }

  expect not tab.is_visible(css("dialog")) and lost_shown(tab) == "$236,000"
  expect ready_months(tab) == ["Sep 2028", "Apr 2029", "Nov 2029"]
  tab = come_back_on(tab, "2027-09-30")
  show_parcel(tab, "Oak")
  expect lost_shown(tab) == lost_in_september
}
