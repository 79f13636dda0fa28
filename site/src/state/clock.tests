// The page looks at the date once a minute, so it can be behind after midnight, or on waking.
import clock { FakeClock }
import test_tabs { BrowserTab, wait }
import ../rules/examples { day, lengths, month, orchard, two_towns }
import ../testing/figures { exit_shown, read_all }
import ../testing/steps { edit_parcel }
import ../testing/visits { open_before_midnight, stored_board, stored_schedule }

with Clock = FakeClock(), test_tabs

// Orchard's investigation ends with February, and its second deposit turns on March 1.
fn open_in_february() -> BrowserTab {
  var parcel = orchard("2026-11")
  parcel.contract.deposits[1].nonrefundable_from = day("2027-03-01")
  tab = open_before_midnight("2027-02-28", two_towns(first: parcel))
  expect read_all(tab, "#parcel-1 small") == ["40 lots · Investigation"]
  tab
}

fn pass_midnight() { wait(45s) }

test "a parcel that's abandoned just after midnight loses the deposit that turned meanwhile" {
  tab = open_in_february()
  tab.click("Orchard")
  pass_midnight()
  tab.click("Abandon parcel")
  expect stored_board(tab).parcels[0].abandoned_on == day("2027-03-01")
  expect read_all(tab, ".details .total dd") == ["$181,000"]
}

test "a move just after midnight leaves alone a stage that has ended meanwhile" {
  tab = open_in_february()
  pass_midnight()
  tab.press_in("Move Orchard", "right")
  expect lengths(stored_schedule(tab)) == [1, 3, 5, 1, 3]
}

test "a count that's saved just after midnight is the new month's" {
  tab = open_in_february()
  tab.click("Edit Alder")
  pass_midnight()
  tab.type("Finished lots", "48")
  tab.click("Save")
  alder = stored_board(tab).towns[0]
  expect (alder.stock, alder.counted) == (48, month("2027-03"))
}

test "a length that's saved just after midnight is a delay to a stage that has begun meanwhile" {
  tab = open_before_midnight("2027-02-28", two_towns(first: orchard("2026-10")))
  edit_parcel(tab, "Orchard")
  tab.type("Permits months", "8")
  pass_midnight()
  tab.click("Save")
  expect exit_shown(tab).spent == "$51,000"
}
