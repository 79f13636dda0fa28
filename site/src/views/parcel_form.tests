import clock as device_clock { FakeClock }
import test_tabs { css, open_tab }
import ../rules/examples { day, phased_board, two_towns }
import ../testing/figures { ExitShown, exit_shown, lost_shown, overview, read_all, ready }
import ../testing/steps {
  add_birch, change_parcel, delete_parcel, delete_town, edit_parcel, type_all,
}
import ../testing/visits { open_board, open_on, stored_board }

with Clock = FakeClock(), test_tabs

test "a new parcel supplies its town, and its deposit is counted" {
  tab = open_board()
  tab.click("Add parcel")
  tab.type("Name", "Hilltop")
  tab.type("Town", "Birch")
  tab.type("Lots", "30")
  tab.type("Offer starts", "2027-02")
  tab.type("Offer cost", "700")
  tab.type("Permits months", "2")
  tab.type("Land price ($)", "900,000")
  tab.type("Must close by", "2027-12-01")
  tab.click("Add a deposit")
  tab.type("Deposit 1 ($)", "9000")
  tab.type("Deposit 1 due", "2027-02-01")
  tab.type("Deposit 1 nonrefundable from", "2027-03-01")
  tab.click("Save")
  expect ready(tab, "Hilltop") == "Jun 2028"
  expect read_all(tab, "[aria-label=Birch] .arrival") == ["+30"]
  tab.click("Hilltop")
  expect exit_shown(tab)
    == ExitShown { deposits: "$9,000", spent: "$700", lost: "$9,700", refunded: "$0" }
}

test "a mistake is explained, and isn't saved" {
  (field, text, message) = each(
    ("Lots", "0", "Give 1 to 100,000 lots."),
    ("Permits months", "0", "Give 1 to 120 months."),
    ("Must close by", "0027-09-15", "Enter the year in full."),
    ("Must close by", "1927-09-15", "Give a date from 2000 to 2099."),
    ("Land price ($)", "349999", "The deposits come to more than the price."),
    ("Deposit 2 due", "2027-03-22", "A deposit can't become nonrefundable before it's paid."),
  )

  tab = open_board()
  edit_parcel(tab, "Orchard")
  tab.type(field, text)
  tab.click("Save")
  expect tab.has_text(css("dialog"), message)
  tab.click("Cancel")
  expect tab.is_disabled("Undo")
  tab.click("Edit")
  expect tab.value(field) != text
}

test "an extension from the seller cures a late closing" {
  tab = open_board()
  for _ in 0..2 { tab.press_in("Move Orchard", "right") }
  expect tab.is_visible("Closes 1 month late")
  edit_parcel(tab, "Orchard")
  tab.type("Must close by", "2027-10-31")
  tab.click("Save")
  expect not tab.is_visible("Closes 1 month late")
  expect read_all(tab, ".total dd") == ["$71,000"]
}

test "a double click removes one deposit" {
  tab = open_board()
  edit_parcel(tab, "Orchard")
  tab.double_click("Remove deposit 1")
  expect tab.value("Deposit 1 ($)") == "100000"
}

test "a deleted parcel loses nothing, unlike an abandoned one" {
  tab = open_board()
  delete_parcel(tab, "Orchard")
  expect read_all(tab, ".parcel .name") == ["Meadow"]
  expect overview(tab).lost == "$0"
}

test "the form stays open if another tab has deleted its town, and saves to no other" {
  (tab, other) = (open_board(), open_tab("/"))
  edit_parcel(tab, "Orchard")
  delete_town(other, "Alder")
  tab.click("Save")
  tab.type("Town", "Birch")
  tab.click("Save")
  expect read_all(other, ".town h2, .parcel .name") == ["Birch"]
  expect tab.has_text(css("dialog"), "This parcel was deleted")
}

test "a new parcel can go to another town if its own is deleted" {
  (tab, other) = (open_board(), open_tab("/"))
  tab.click("Add parcel")
  type_all(tab, [
    ("Name", "Elm"), ("Lots", "7"), ("Land price ($)", "0"), ("Must close by", "2028-12-31"),
  ])

  delete_town(other, "Alder")
  tab.click("Save")
  tab.type("Town", "Birch")
  tab.click("Save")
  expect read_all(other, ".town h2, .parcel .name") == ["Birch", "Elm"]
}

test "saving a form keeps a delay that another tab made meanwhile" {
  (tab, other) = (open_board(), open_tab("/"))
  edit_parcel(tab, "Orchard")
  tab.type("Lots", "45")
  other.press_in("Move Orchard", "right")

  // The first press stops to point out the other change.
  tab.click("Save")
  tab.click("Save")
  expect ready(other, "Orchard") == "Jan 2028"
  expect read_all(other, ".arrival") == ["+45", "+150"]
}

test "a new start or a new stage length leaves the contract's dates where they were" {
  (field, text) = each(("Offer starts", "2027-02"), ("Permits months", "6"))
  tab = open_board()
  edit_parcel(tab, "Orchard")
  tab.type(field, text)
  tab.click("Save")

  // A later start changes what has been spent.
  if field == "Offer starts" { tab.click("Save it") }
  expect ready(tab, "Orchard") == "Feb 2028" and tab.is_visible("Closes 1 month late")
  expect stored_board(tab).parcels.map(it => it.contract)
    == two_towns().parcels.map(it => it.contract)
}

test "saving a delay keeps an extension that another tab entered meanwhile" {
  (tab, other) = (open_board(), open_tab("/"))
  edit_parcel(tab, "Orchard")
  tab.type("Permits months", "6")
  edit_parcel(other, "Orchard")
  other.type("Must close by", "2027-10-31")
  other.click("Save")

  // The first press stops to point out the other change.
  tab.click("Save")
  tab.click("Save")
  expect ready(other, "Orchard") == "Feb 2028"
  expect stored_board(tab).parcels[0].contract.close_by == day("2027-10-31")
}

test "renaming an abandoned parcel doesn't restore it, or change its loss" {
  tab = open_board()
  tab.click("Orchard")
  tab.click("Abandon parcel")
  tab.click("Edit")
  tab.type("Name", "Old Orchard")
  tab.click("Save")
  expect read_all(tab, "#parcel-1 .lane-label > *") == ["Old Orchard", "40 lots · Abandoned"]
  expect overview(tab).lost == "$71k"
}

test "Escape doesn't throw away a half-entered parcel" {
  tab = open_board()
  tab.click("Add parcel")
  tab.type("Name", "Hilltop")
  tab.type("Land price ($)", "900000")
  tab.press("escape")
  expect tab.is_visible(css(".parcel-form"))
}

test "a parcel that's moved to another town takes its lots there, unasked, in one step" {
  tab = open_on("2027-01-22", phased_board())
  add_birch(tab)
  with_birch = stored_board(tab)
  expect read_all(tab, "[aria-label=Birch] .badge") == ["Runs out Apr 2028"]
  change_parcel(tab, "Oak", [("Town", "Birch")])
  expect not tab.is_visible(css("dialog")) and lost_shown(tab) == "$236,000"
  expect read_all(tab, ".town .badge") == ["Runs out May 2027", "Covered to Dec 2029"]
  for (name, count) in [("Sep 2027", 54), ("Apr 2028", 70), ("Nov 2028", 76)] {
    expect tab.attribute(css("[aria-label=Birch] .month[data-tip^='{name}']"), "data-tip")
      == "{name}: {count} lots available, 2 sold"
  }

  // That's every month from May 2027 to December 2029.
  expect tab.count(css("[aria-label=Alder] .month[data-tip$=', 5 sales missed']")) == 32
  tab.click("Undo")
  expect read_all(tab, ".town h2, .parcel .name") == ["Alder", "Oak", "Birch"]
  expect stored_board(tab) == with_birch
}
