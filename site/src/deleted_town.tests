// Saving a parcel's form when another tab has deleted the town that's chosen in it.
import clock { FakeClock }
import test_tabs { BrowserTab, css, wait }
import ./rules/board { Board }
import ./rules/examples { day, month, phased_board, phased_oak }
import ./rules/parcel { Parcel }
import ./rules/supply { Town }
import ./testing/figures { lost_shown, read_all, ready, reason_under }
import ./testing/steps { add_birch, another_tab_saves, change_parcel, edit_parcel, type_all }
import ./testing/visits { open_on, stored_board }

with Clock = FakeClock(), test_tabs

const town_deleted = "That town was deleted in another tab. Choose another."

const elm: List<(Str, Str)> = [
  ("Name", "Elm"), ("Site work cost", "1200000"), ("Land price ($)", "900000"), ("Lots", "30"),
  ("Must close by", "2028-12-31"),
]

fn with_birch(take board: Board) -> Board {
  board.put_town(Town { id: 2, name: "Birch", pace: 2, stock: 30, counted: month("2027-01") })
  board
}

fn add_elm(tab: BrowserTab) {
  tab.click("Add parcel")
  type_all(tab, elm)
}

test "a new parcel isn't lost when its town was deleted unheard, and can go to another" {
  tab = open_on("2027-01-22", with_birch(phased_board()))
  add_elm(tab)
  tab.type("Town", "Birch")
  another_tab_saves(tab, phased_board(), is_heard: false)
  tab.click("Save")
  expect tab.is_visible(css("dialog")) and reason_under(tab, "Town") == town_deleted
  for (field, text) in elm { expect tab.value(field) == text }
  expect stored_board(tab) == phased_board()
  tab.type("Town", "Alder")
  tab.click("Save")
  expect read_all(tab, ".town h2, .parcel .name") == ["Alder", "Oak", "Elm"]
  expect ready(tab, "Elm") == "Dec 2028" and stored_board(tab).parcels[1].schedule.lots() == 30
}

test "nor is a change to a parcel that was being moved there" {
  tab = open_on("2027-01-22", with_birch(phased_board()))
  edit_parcel(tab, "Oak", [("Name", "Old Oak"), ("Town", "Birch")])
  another_tab_saves(tab, phased_board(), is_heard: false)
  tab.click("Save")
  expect tab.is_visible(css("dialog")) and reason_under(tab, "Town") == town_deleted
  expect tab.value("Name") == "Old Oak" and stored_board(tab) == phased_board()
  tab.type("Town", "Alder")
  tab.click("Save")
  expect not tab.is_visible(css("dialog"))
  expect read_all(tab, ".town h2, .parcel .name") == ["Alder", "Old Oak"]
  expect lost_shown(tab) == "$236,000"
}

test "Enter in a field is refused for a deleted town as Save is, and then saves to another" {
  tab = open_on("2027-01-22", phased_board())
  add_birch(tab)
  edit_parcel(tab, "Oak", [("Town", "Birch"), ("Name", "Old Oak")])
  another_tab_saves(tab, phased_board(), is_heard: false)
  tab.press_in("Name", "enter")
  expect tab.is_visible(css("dialog")) and reason_under(tab, "Town") == town_deleted
  expect tab.value("Name") == "Old Oak" and stored_board(tab) == phased_board()
  tab.type("Town", "Alder")
  tab.press_in("Name", "enter")
  expect not tab.is_visible(css("dialog"))
  expect read_all(tab, ".town h2, .parcel .name") == ["Alder", "Old Oak"]
}

// The last two would otherwise be asked about, or refused for another reason.
type Change = add | rename | change_loss | leave_kept_phase_last

test "whatever the form holds, a deleted town is refused under Town, at every press" {
  set_time_limit(120s)
  change = each(Change.add, Change.rename, Change.change_loss, Change.leave_kept_phase_last)
  is_heard = each(true, false)
  var board = phased_board()
  if change == :leave_kept_phase_last { board.abandon(1, day("2027-10-08"), day("2027-10-08")) }
  tab = open_on("2027-10-08", with_birch(board))
  if change == :add { add_elm(tab) } else { edit_parcel(tab, "Oak") }
  if change == :change_loss { tab.type("Permits cost", "100000") }
  if change == :leave_kept_phase_last {
    for number in [3, 2] { tab.press_in("Remove phase {number}", "enter") }
  }

  tab.type("Name", "Ash")
  tab.type("Town", "Birch")
  another_tab_saves(tab, board, is_heard: is_heard)
  for _ in 0..2 {
    tab.click("Save")
    expect tab.count(css("dialog")) == 1 and tab.value("Name") == "Ash"
    expect tab.count(css(".field-error, .form-error")) == 1 and tab.is_focused("Town")
    expect reason_under(tab, "Town") is not none
    expect stored_board(tab) == board and tab.is_disabled("Undo")
  }
}

test "a parcel that has gone as well as the chosen town is said to be deleted" {
  tab = open_on("2027-01-22", with_birch(phased_board()))
  edit_parcel(tab, "Oak", [("Town", "Birch")])
  var board = phased_board()
  board.remove_parcel(1)
  another_tab_saves(tab, board, is_heard: each(true, false))
  tab.click("Save")
  expect read_all(tab, ".field-error, .form-error")
    == ["This parcel was deleted in another tab, so nothing was saved."]
  expect stored_board(tab) == board
}

test "the reason stays when the other tab has changed the parcel too, and its change is kept" {
  tab = open_on("2027-01-22", with_birch(phased_board()))
  edit_parcel(tab, "Oak", [("Town", "Birch"), ("Phase 3 lots", "25")])
  board = phased_board(oak: Parcel { ..phased_oak(), name: "Old Oak" })
  another_tab_saves(tab, board, is_heard: false)
  tab.click("Save")
  wait(1s)
  expect reason_under(tab, "Town") == town_deleted and stored_board(tab) == board
  tab.type("Town", "Alder")
  expect read_all(tab, "dialog option") == ["Alder"]

  // The first press stops to point out the other change.
  tab.click("Save")
  tab.click("Save")
  expect stored_board(tab).parcels.map(it => (it.name, it.schedule.lots())) == [("Old Oak", 95)]
}

test "a refused form saves to a town that has been added, or to its own once that's back" {
  tab = open_on("2027-01-22", phased_board())
  add_elm(tab)
  another_tab_saves(tab, with_birch(Board()), is_heard: false)
  tab.click("Save")
  expect read_all(tab, ".field-error, .form-error") == [town_deleted]
  town_id = each(1, 2)
  if town_id == 1 {
    another_tab_saves(tab, phased_board(), is_heard: each(true, false))
  } else {
    tab.type("Town", "Birch")
  }

  tab.click("Save")
  expect not tab.is_visible(css("dialog"))
  expect stored_board(tab).parcels.any(it => it.name == "Elm" and it.town_id == town_id)
}

test "a yes to the question says that nothing was saved if the town went unheard meanwhile" {
  tab = open_on("2027-01-22", with_birch(phased_board()))
  change_parcel(tab, "Oak", [("Town", "Birch"), ("Permits cost", "100000")])
  another_tab_saves(tab, phased_board(), is_heard: false)
  tab.click("Save it")
  expect read_all(tab, ".field-error, .form-error")
    == ["The board changed meanwhile, so nothing was saved. Check the form, and save again."]
  expect tab.value("Permits cost") == "100000" and stored_board(tab) == phased_board()
}
