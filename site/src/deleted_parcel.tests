// Saving the form of a parcel that another tab has deleted.
import clock { FakeClock }
import test_tabs { BrowserTab, css, open_tab }
import ./oak { edit_oak, open_on, show_oak, spent_and_lost }
import ./rules/examples { phased_board }
import ./visits { read_all, stored_board }

with Clock = FakeClock(), test_tabs

fn delete_oak(tab: BrowserTab) {
  edit_oak(tab, [])
  tab.click("Delete parcel")
}

fn delete_alder(tab: BrowserTab) {
  tab.click("Edit Alder")
  tab.click("Delete town")
}

fn says_deleted(tab: BrowserTab) -> Bool {
  read_all(tab, "dialog .form-error, dialog .field-error")
    == ["This parcel was deleted in another tab, so nothing was saved."]
}

test "a deleted parcel's form doesn't reopen the deal, and saves once the parcel is back" {
  (tab, other) = (open_on("2027-01-22", board: phased_board()), open_tab("/"))
  show_oak(tab)
  tab.type("Walked away on", "2027-01-19")
  tab.click("Abandon parcel")
  tab.click("Edit")
  delete_oak(other)
  tab.type("Name", "Old Oak")
  tab.click("Save")
  expect stored_board(tab).parcels.is_empty()
  expect says_deleted(tab) and tab.value("Name") == "Old Oak"
  expect tab.count(css(".parcel")) == 0 and other.count(css(".parcel")) == 0
  other.click("Undo")
  tab.click("Save")
  expect not tab.is_visible(css("dialog")) and read_all(tab, ".details h2") == ["Old Oak"]
  expect read_all(tab, ".details h3")[0] == "Abandoned on Jan 19, 2027"
  expect spent_and_lost(tab)[1] == "$136,000"
}

test "an untouched form doesn't bring back a delayed parcel, or one whose town was deleted" {
  (tab, other) = (open_on("2027-01-22", board: phased_board()), open_tab("/"))
  show_oak(tab)
  for _ in 0..4 { tab.click("Lengthen Permits") }
  tab.click("Edit")
  if each(true, false) { delete_oak(other) } else { delete_alder(other) }
  tab.click("Save")
  expect stored_board(tab).parcels.is_empty() and says_deleted(tab)
}
