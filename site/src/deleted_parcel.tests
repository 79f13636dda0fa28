// Saving the form of a parcel that another tab has deleted.
import clock { FakeClock }
import json
import test_tabs { BrowserTab, css, open_tab }
import ./rules/board { Board }
import ./rules/examples { phased_board }
import ./rules/supply { Town }
import ./testing/oak { edit_oak, save_oak, show_oak, spent_and_lost }
import ./testing/visits { open_on, read_all, stored_board }

with Clock = FakeClock(), test_tabs

fn delete_oak(tab: BrowserTab) {
  edit_oak(tab, [])
  tab.click("Delete parcel")
}

fn delete_alder(tab: BrowserTab) {
  tab.click("Edit Alder")
  tab.click("Delete town")
}

fn says_deleted(tab: BrowserTab) -> Bool {
  read_all(tab, "dialog .form-error, dialog .field-error")
    == ["This parcel was deleted in another tab, so nothing was saved."]
}

test "a deleted parcel's form doesn't reopen the deal, and saves once the parcel is back" {
  (tab, other) = (open_on("2027-01-22", phased_board()), open_tab("/"))
  show_oak(tab)
  tab.type("Walked away on", "2027-01-19")
  tab.click("Abandon parcel")
  tab.click("Edit")
  delete_oak(other)
  tab.type("Name", "Old Oak")
  tab.click("Save")
  expect stored_board(tab).parcels.is_empty()
  expect says_deleted(tab) and tab.value("Name") == "Old Oak"
  expect tab.count(css(".parcel")) == 0 and other.count(css(".parcel")) == 0
  other.click("Undo")
  tab.click("Save")
  expect not tab.is_visible(css("dialog")) and read_all(tab, ".details h2") == ["Old Oak"]
  expect read_all(tab, ".details h3")[0] == "Abandoned on Jan 19, 2027"
  expect spent_and_lost(tab)[1] == "$136,000"
}

test "an untouched form doesn't bring back a delayed parcel, or one whose town was deleted" {
  (tab, other) = (open_on("2027-01-22", phased_board()), open_tab("/"))
  show_oak(tab)
  for _ in 0..4 { tab.click("Lengthen Permits") }
  tab.click("Edit")
  if each(true, false) { delete_oak(other) } else { delete_alder(other) }
  tab.click("Save")
  expect stored_board(tab).parcels.is_empty() and says_deleted(tab)
}

fn store(tab: BrowserTab, board: Board, is_heard: Bool) {
  tab.store(:local, "board", json.encode(board), is_heard: is_heard)
}

type Deletion = parcel | town | everything

// Birch is there so that the form has another town to offer.
test "however the parcel went, the save changes nothing, and works once it's back" {
  set_time_limit(120s)
  deletion = each(Deletion.parcel, Deletion.town, Deletion.everything)
  (is_deletion_heard, is_return_heard) = (each(true, false), each(true, false))
  var board = phased_board()
  board.put_town(Town { ..board.towns[0], id: 2, name: "Birch" })
  var without = copy board
  match deletion {
    :parcel => without.remove_parcel(1)
    :town => without.remove_town(1)
    :everything => without = Board()
  }

  tab = open_on("2027-01-22", board)
  edit_oak(tab, [("Name", "Old Oak")])
  town = tab.value("Town")
  store(tab, without, is_deletion_heard)
  for _ in 0..2 {
    tab.click("Save")
    expect stored_board(tab) == without and tab.is_disabled("Undo") and says_deleted(tab)
    expect tab.value("Name") == "Old Oak" and tab.value("Town") == town
  }

  store(tab, board, is_return_heard)
  tab.click("Save")
  var renamed = copy board.parcels[0]
  renamed.name = "Old Oak"
  expect not tab.is_visible(css("dialog")) and stored_board(tab).parcels == [renamed]
}

test "the form keeps what it had from the other tab, and its first press says that the parcel went" {
  (tab, other) = (open_on("2027-01-22", phased_board()), open_tab("/"))
  edit_oak(tab, [("Name", "Old Oak")])
  save_oak(other, [("Phase 3 lots", "25")])
  delete_oak(other)
  tab.click("Save")
  expect says_deleted(tab) and tab.value("Phase 3 lots") == "25"
}

test "a yes to the question doesn't bring back a parcel that was deleted meanwhile" {
  (tab, other) = (open_on("2027-01-22", phased_board()), open_tab("/"))
  save_oak(tab, [("Permits cost", "100000")])
  if each(true, false) { delete_oak(other) } else { delete_alder(other) }
  tab.click("Save it")
  expect stored_board(tab).parcels.is_empty() and says_deleted(tab)
  expect tab.value("Permits cost") == "100000"
}
