// A parcel's form, when another tab changes the parcel, deletes it or deletes the chosen town.
import clock { FakeClock }
import test_tabs { BrowserTab, css, open_tab, wait }
import ../rules/board { Board }
import ../rules/examples { day, month, phased_board, phased_oak }
import ../rules/parcel { Parcel }
import ../rules/supply { Town }
import ../testing/figures { exit_heading, lost_shown, read_all, ready, reason_under }
import ../testing/old_saves { one_phase_board }
import ../testing/steps {
  add_birch, another_tab_saves, change_parcel, delete_parcel, delete_town, edit_parcel, show_parcel,
  type_all,
}
import ../testing/visits { open_board, open_on, stored_board, stored_schedule }

with Clock = FakeClock(), test_tabs

const town_deleted = "That town was deleted in another tab. Choose another."

const elm: List<(Str, Str)> = [
  ("Name", "Elm"), ("Site work cost", "1200000"), ("Land price ($)", "900000"), ("Lots", "30"),
  ("Must close by", "2028-12-31"),
]

fn with_birch(take board: Board) -> Board {
  board.put_town(Town { id: 2, name: "Birch", pace: 2, stock: 30, counted: month("2027-01") })
  board
}

fn add_elm(tab: BrowserTab) {
  tab.click("Add parcel")
  type_all(tab, elm)
}

fn says_deleted(tab: BrowserTab) -> Bool {
  read_all(tab, "dialog .form-error, dialog .field-error")
    == ["This parcel was deleted in another tab, so nothing was saved."]
}

test "saving a form keeps a delay that another tab made meanwhile" {
  (tab, other) = (open_board(), open_tab("/"))
  edit_parcel(tab, "Orchard")
  tab.type("Lots", "45")
  other.press_in("Move Orchard", "right")

  // The first press stops to point out the other change.
  tab.click("Save")
  tab.click("Save")
  expect ready(other, "Orchard") == "Jan 2028"
  expect read_all(other, ".arrival") == ["+45", "+150"]
}

test "saving a delay keeps an extension that another tab entered meanwhile" {
  (tab, other) = (open_board(), open_tab("/"))
  edit_parcel(tab, "Orchard")
  tab.type("Permits months", "6")
  edit_parcel(other, "Orchard")
  other.type("Must close by", "2027-10-31")
  other.click("Save")

  // The first press stops to point out the other change.
  tab.click("Save")
  tab.click("Save")
  expect ready(other, "Orchard") == "Feb 2028"
  expect stored_board(tab).parcels[0].contract.close_by == day("2027-10-31")
}

test "what's typed for a phase stays with it when another tab removes the one before" {
  (tab, other) = (open_on("2027-01-08", phased_board()), open_tab("/"))
  edit_parcel(tab, "Oak", [("Phase 3 lots", "25")])
  edit_parcel(other, "Oak")
  other.click("Remove phase 2")
  other.click("Save")

  // The first press stops to point out the other change.
  tab.click("Save")
  tab.click("Save")
  expect stored_schedule(other).phases.map(it => (it.wait, it.lots)) == [(0, 40), (2, 25)]
}

test "a deleted parcel's form doesn't reopen the deal, and saves once the parcel is back" {
  (tab, other) = (open_on("2027-01-22", phased_board()), open_tab("/"))
  show_parcel(tab, "Oak")
  tab.type("Walked away on", "2027-01-19")
  tab.click("Abandon parcel")
  tab.click("Edit")
  delete_parcel(other, "Oak")
  tab.type("Name", "Old Oak")
  tab.click("Save")
  expect stored_board(tab).parcels.is_empty()
  expect says_deleted(tab) and tab.value("Name") == "Old Oak"
  expect tab.count(css(".parcel")) == 0 and other.count(css(".parcel")) == 0
  other.click("Undo")
  tab.click("Save")
  expect not tab.is_visible(css("dialog")) and read_all(tab, ".details h2") == ["Old Oak"]
  expect exit_heading(tab) == "Abandoned on Jan 19, 2027"
  expect lost_shown(tab) == "$136,000"
}

test "an untouched form doesn't bring back a delayed parcel, or one whose town was deleted" {
  (tab, other) = (open_on("2027-01-22", phased_board()), open_tab("/"))
  show_parcel(tab, "Oak")
  for _ in 0..4 { tab.click("Lengthen Permits") }
  tab.click("Edit")
  if each(true, false) { delete_parcel(other, "Oak") } else { delete_town(other, "Alder") }
  tab.click("Save")
  expect stored_board(tab).parcels.is_empty() and says_deleted(tab)
}

type Deletion = parcel | town | everything

// Birch is there so that the form has another town to offer.
test "however the parcel went, the save changes nothing, and works once it's back" {
  set_time_limit(120s)
  deletion = each(Deletion.parcel, Deletion.town, Deletion.everything)
  (is_deletion_heard, is_return_heard) = (each(true, false), each(true, false))
  board = with_birch(phased_board())
  var without = copy board
  match deletion {
    :parcel => without.remove_parcel(1)
    :town => without.remove_town(1)
    :everything => without = Board()
  }

  tab = open_on("2027-01-22", board)
  edit_parcel(tab, "Oak", [("Name", "Old Oak")])
  town = tab.value("Town")
  another_tab_saves(tab, without, is_heard: is_deletion_heard)
  for _ in 0..2 {
    tab.click("Save")
    expect stored_board(tab) == without and tab.is_disabled("Undo") and says_deleted(tab)
    expect tab.value("Name") == "Old Oak" and tab.value("Town") == town
  }

  another_tab_saves(tab, board, is_heard: is_return_heard)
  tab.click("Save")
  var renamed = copy board.parcels[0]
  renamed.name = "Old Oak"
  expect not tab.is_visible(css("dialog")) and stored_board(tab).parcels == [renamed]
}

test "the form keeps what it had from the other tab, and its first press says that the parcel went" {
  (tab, other) = (open_on("2027-01-22", phased_board()), open_tab("/"))
  edit_parcel(tab, "Oak", [("Name", "Old Oak")])
  change_parcel(other, "Oak", [("Phase 3 lots", "25")])
  delete_parcel(other, "Oak")
  tab.click("Save")
  expect says_deleted(tab) and tab.value("Phase 3 lots") == "25"
}

test "a yes to the question doesn't bring back a parcel that was deleted meanwhile" {
  (tab, other) = (open_on("2027-01-22", phased_board()), open_tab("/"))
  change_parcel(tab, "Oak", [("Permits cost", "100000")])
  if each(true, false) { delete_parcel(other, "Oak") } else { delete_town(other, "Alder") }
  tab.click("Save it")
  expect stored_board(tab).parcels.is_empty() and says_deleted(tab)
  expect tab.value("Permits cost") == "100000"
}

test "the form stays open if another tab has deleted its town, and saves to no other" {
  (tab, other) = (open_board(), open_tab("/"))
  edit_parcel(tab, "Orchard")
  delete_town(other, "Alder")
  tab.click("Save")
  tab.type("Town", "Birch")
  tab.click("Save")
  expect read_all(other, ".town h2, .parcel .name") == ["Birch"]
  expect tab.has_text(css("dialog"), "This parcel was deleted")
}

test "a new parcel can go to another town if its own is deleted" {
  (tab, other) = (open_board(), open_tab("/"))
  tab.click("Add parcel")
  type_all(tab, [
    ("Name", "Elm"), ("Lots", "7"), ("Land price ($)", "0"), ("Must close by", "2028-12-31"),
  ])

  delete_town(other, "Alder")
  tab.click("Save")
  tab.type("Town", "Birch")
  tab.click("Save")
  expect read_all(other, ".town h2, .parcel .name") == ["Birch", "Elm"]
}

test "a new parcel isn't lost when its town was deleted unheard, and can go to another" {
  tab = open_on("2027-01-22", with_birch(phased_board()))
  add_elm(tab)
  tab.type("Town", "Birch")
  another_tab_saves(tab, phased_board(), is_heard: false)
  tab.click("Save")
  expect tab.is_visible(css("dialog")) and reason_under(tab, "Town") == town_deleted
  for (field, text) in elm { expect tab.value(field) == text }
  expect stored_board(tab) == phased_board()
  tab.type("Town", "Alder")
  tab.click("Save")
  expect read_all(tab, ".town h2, .parcel .name") == ["Alder", "Oak", "Elm"]
  expect ready(tab, "Elm") == "Dec 2028" and stored_board(tab).parcels[1].schedule.lots() == 30
}

test "a change to a parcel isn't lost when the town that it was moving to was deleted unheard" {
  tab = open_on("2027-01-22", with_birch(phased_board()))
  edit_parcel(tab, "Oak", [("Name", "Old Oak"), ("Town", "Birch")])
  another_tab_saves(tab, phased_board(), is_heard: false)
  tab.click("Save")
  expect tab.is_visible(css("dialog")) and reason_under(tab, "Town") == town_deleted
  expect tab.value("Name") == "Old Oak" and stored_board(tab) == phased_board()
  tab.type("Town", "Alder")
  tab.click("Save")
  expect not tab.is_visible(css("dialog"))
  expect read_all(tab, ".town h2, .parcel .name") == ["Alder", "Old Oak"]
  expect lost_shown(tab) == "$236,000"
}

test "Enter in a field is refused for a deleted town as Save is, and then saves to another" {
  tab = open_on("2027-01-22", phased_board())
  add_birch(tab)
  edit_parcel(tab, "Oak", [("Town", "Birch"), ("Name", "Old Oak")])
  another_tab_saves(tab, phased_board(), is_heard: false)
  tab.press_in("Name", "enter")
  expect tab.is_visible(css("dialog")) and reason_under(tab, "Town") == town_deleted
  expect tab.value("Name") == "Old Oak" and stored_board(tab) == phased_board()
  tab.type("Town", "Alder")
  tab.press_in("Name", "enter")
  expect not tab.is_visible(css("dialog"))
  expect read_all(tab, ".town h2, .parcel .name") == ["Alder", "Old Oak"]
}

// The last two would otherwise be asked about, or refused for another reason.
type Change = add | rename | change_loss | leave_kept_phase_last

test "whatever the form holds, a deleted town is refused under Town, at every press" {
  set_time_limit(120s)
  change = each(Change.add, Change.rename, Change.change_loss, Change.leave_kept_phase_last)
  is_heard = each(true, false)
  var board = phased_board()
  if change == :leave_kept_phase_last { board.abandon(1, day("2027-10-08"), day("2027-10-08")) }
  tab = open_on("2027-10-08", with_birch(board))
  if change == :add { add_elm(tab) } else { edit_parcel(tab, "Oak") }
  if change == :change_loss { tab.type("Permits cost", "100000") }
  if change == :leave_kept_phase_last {
    for number in [3, 2] { tab.press_in("Remove phase {number}", "enter") }
  }

  tab.type("Name", "Ash")
  tab.type("Town", "Birch")
  another_tab_saves(tab, board, is_heard: is_heard)
  for _ in 0..2 {
    tab.click("Save")
    expect tab.count(css("dialog")) == 1 and tab.value("Name") == "Ash"
    expect tab.count(css(".field-error, .form-error")) == 1 and tab.is_focused("Town")
    expect reason_under(tab, "Town") is not none
    expect stored_board(tab) == board and tab.is_disabled("Undo")
  }
}

test "a parcel that has gone as well as the chosen town is said to be deleted" {
  tab = open_on("2027-01-22", with_birch(phased_board()))
  edit_parcel(tab, "Oak", [("Town", "Birch")])
  var board = phased_board()
  board.remove_parcel(1)
  another_tab_saves(tab, board, is_heard: each(true, false))
  tab.click("Save")
  expect read_all(tab, ".field-error, .form-error")
    == ["This parcel was deleted in another tab, so nothing was saved."]
  expect stored_board(tab) == board
}

test "the reason stays when the other tab has changed the parcel too, and its change is kept" {
  tab = open_on("2027-01-22", with_birch(phased_board()))
  edit_parcel(tab, "Oak", [("Town", "Birch"), ("Phase 3 lots", "25")])
  board = phased_board(oak: Parcel { ..phased_oak(), name: "Old Oak" })
  another_tab_saves(tab, board, is_heard: false)
  tab.click("Save")
  wait(1s)
  expect reason_under(tab, "Town") == town_deleted and stored_board(tab) == board
  tab.type("Town", "Alder")
  expect read_all(tab, "dialog option") == ["Alder"]

  // The first press stops to point out the other change.
  tab.click("Save")
  tab.click("Save")
  expect stored_board(tab).parcels.map(it => (it.name, it.schedule.lots())) == [("Old Oak", 95)]
}

test "a refused form saves to a town that has been added, or to its own once that's back" {
  tab = open_on("2027-01-22", phased_board())
  add_elm(tab)
  another_tab_saves(tab, with_birch(Board()), is_heard: false)
  tab.click("Save")
  expect read_all(tab, ".field-error, .form-error") == [town_deleted]
  town_id = each(1, 2)
  if town_id == 1 {
    another_tab_saves(tab, phased_board(), is_heard: each(true, false))
  } else {
    tab.type("Town", "Birch")
  }

  tab.click("Save")
  expect not tab.is_visible(css("dialog"))
  expect stored_board(tab).parcels.any(it => it.name == "Elm" and it.town_id == town_id)
}

test "a yes to the question says that nothing was saved if the town went unheard meanwhile" {
  tab = open_on("2027-01-22", with_birch(phased_board()))
  change_parcel(tab, "Oak", [("Town", "Birch"), ("Permits cost", "100000")])
  another_tab_saves(tab, phased_board(), is_heard: false)
  tab.click("Save it")
  expect read_all(tab, ".field-error, .form-error")
    == ["The board changed meanwhile, so nothing was saved. Check the form, and save again."]
  expect tab.value("Permits cost") == "100000" and stored_board(tab) == phased_board()
}

test "the form stays open if another tab deletes the chosen town during the question" {
  (tab, other) = (open_on("2027-01-08", with_birch(one_phase_board())), open_tab("/"))
  change_parcel(tab, "Oak", [("Town", "Birch"), ("Permits cost", "100000")])
  delete_town(other, "Birch")
  tab.click("Save it")
  expect tab.has_text(css("dialog"), "nothing was saved") and stored_board(tab) == one_phase_board()
}
