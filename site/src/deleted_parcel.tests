// Saving the form of a parcel that another tab has deleted.
import clock { FakeClock }
import test_tabs { BrowserTab, css, open_tab }
import ./rules/board { Board }
import ./rules/examples { phased_board }
import ./rules/supply { Town }
import ./testing/figures { exit_heading, lost_shown, read_all }
import ./testing/steps {
  another_tab_saves, change_parcel, delete_parcel, delete_town, edit_parcel, show_parcel,
}
import ./testing/visits { open_on, stored_board }

with Clock = FakeClock(), test_tabs

fn says_deleted(tab: BrowserTab) -> Bool {
  read_all(tab, "dialog .form-error, dialog .field-error")
    == ["This parcel was deleted in another tab, so nothing was saved."]
}

test "a deleted parcel's form doesn't reopen the deal, and saves once the parcel is back" {
  (tab, other) = (open_on("2027-01-22", phased_board()), open_tab("/"))
  show_parcel(tab, "Oak")
  tab.type("Walked away on", "2027-01-19")
  tab.click("Abandon parcel")
  tab.click("Edit")
  delete_parcel(other, "Oak")
  tab.type("Name", "Old Oak")
  tab.click("Save")
  expect stored_board(tab).parcels.is_empty()
  expect says_deleted(tab) and tab.value("Name") == "Old Oak"
  expect tab.count(css(".parcel")) == 0 and other.count(css(".parcel")) == 0
  other.click("Undo")
  tab.click("Save")
  expect not tab.is_visible(css("dialog")) and read_all(tab, ".details h2") == ["Old Oak"]
  expect exit_heading(tab) == "Abandoned on Jan 19, 2027"
  expect lost_shown(tab) == "$136,000"
}

test "an untouched form doesn't bring back a delayed parcel, or one whose town was deleted" {
  (tab, other) = (open_on("2027-01-22", phased_board()), open_tab("/"))
  show_parcel(tab, "Oak")
  for _ in 0..4 { tab.click("Lengthen Permits") }
  tab.click("Edit")
  if each(true, false) { delete_parcel(other, "Oak") } else { delete_town(other, "Alder") }
  tab.click("Save")
  expect stored_board(tab).parcels.is_empty() and says_deleted(tab)
}

type Deletion = parcel | town | everything

// Birch is there so that the form has another town to offer.
test "however the parcel went, the save changes nothing, and works once it's back" {
  set_time_limit(120s)
  deletion = each(Deletion.parcel, Deletion.town, Deletion.everything)
  (is_deletion_heard, is_return_heard) = (each(true, false), each(true, false))
  var board = phased_board()
  board.put_town(Town { ..board.towns[0], id: 2, name: "Birch" })
  var without = copy board
  match deletion {
    :parcel => without.remove_parcel(1)
    :town => without.remove_town(1)
    :everything => without = Board()
  }

  tab = open_on("2027-01-22", board)
  edit_parcel(tab, "Oak", [("Name", "Old Oak")])
  town = tab.value("Town")
  another_tab_saves(tab, without, is_heard: is_deletion_heard)
  for _ in 0..2 {
    tab.click("Save")
    expect stored_board(tab) == without and tab.is_disabled("Undo") and says_deleted(tab)
    expect tab.value("Name") == "Old Oak" and tab.value("Town") == town
  }

  another_tab_saves(tab, board, is_heard: is_return_heard)
  tab.click("Save")
  var renamed = copy board.parcels[0]
  renamed.name = "Old Oak"
  expect not tab.is_visible(css("dialog")) and stored_board(tab).parcels == [renamed]
}

test "the form keeps what it had from the other tab, and its first press says that the parcel went" {
  (tab, other) = (open_on("2027-01-22", phased_board()), open_tab("/"))
  edit_parcel(tab, "Oak", [("Name", "Old Oak")])
  change_parcel(other, "Oak", [("Phase 3 lots", "25")])
  delete_parcel(other, "Oak")
  tab.click("Save")
  expect says_deleted(tab) and tab.value("Phase 3 lots") == "25"
}

test "a yes to the question doesn't bring back a parcel that was deleted meanwhile" {
  (tab, other) = (open_on("2027-01-22", phased_board()), open_tab("/"))
  change_parcel(tab, "Oak", [("Permits cost", "100000")])
  if each(true, false) { delete_parcel(other, "Oak") } else { delete_town(other, "Alder") }
  tab.click("Save it")
  expect stored_board(tab).parcels.is_empty() and says_deleted(tab)
  expect tab.value("Permits cost") == "100000"
}
