import clock as device_clock { FakeClock }
import test_tabs { BrowserTab, open_tab }
import ../rules/examples { day, phased_board }
import ../testing/figures { ready, ready_months }
import ../testing/steps { another_tab_saves, edit_parcel }
import ../testing/visits { open_board, open_on, stored_board }

with Clock = FakeClock(), test_tabs

test "the arrow keys move a parcel, and each step can be undone and redone" {
  tab = open_board()
  tab.press_in("Move Meadow", "left")
  tab.press_in("Move Meadow", "left")
  tab.click("Undo")
  expect ready(tab, "Meadow") == "May 2028"
  tab.press("ctrl+shift+z")
  expect ready(tab, "Meadow") == "Apr 2028" and tab.is_disabled("Redo")
}

test "a move that can't be made isn't a step to undo" {
  tab = open_board()
  tab.press_in("Move Orchard", "left")
  expect ready(tab, "Orchard") == "Dec 2027" and tab.is_disabled("Undo")
}

test "two tabs keep each other's changes" {
  (first, second) = (open_board(), open_tab("/"))
  first.press_in("Move Orchard", "right")
  second.press_in("Move Meadow", "right")
  first.press("ctrl+z")
  for tab in [first, second] {
    expect ready(tab, "Orchard") == "Jan 2028" and ready(tab, "Meadow") == "Jul 2028"
  }
}

// Extends Orchard's contract, as another tab might while this one is frozen.
fn extend_unheard(tab: BrowserTab) {
  var board = stored_board(tab), parcel = copy board.parcels[0]
  parcel.contract.close_by = day("2027-10-31")
  board.put_parcel(parcel)
  another_tab_saves(tab, board, is_heard: false)
}

test "a move, or putting one back, keeps an extension that this tab hasn't heard of" {
  is_put_back = each(true, false)
  tab = open_board()
  tab.press_in("Move Orchard", "right")
  extend_unheard(tab)
  if is_put_back { tab.click("Put it back") } else { tab.press_in("Move Orchard", "right") }
  expect stored_board(tab).parcels[0].contract.close_by == day("2027-10-31")
  expect ready(tab, "Orchard") == if is_put_back { "Jan 2028" } else { "Feb 2028" }
}

test "a delay in the form keeps an extension that was entered while this tab was away" {
  tab = open_board()
  tab.hide()
  extend_unheard(tab)
  tab.show()
  edit_parcel(tab, "Orchard")
  tab.type("Permits months", "6")
  tab.click("Save")
  expect ready(tab, "Orchard") == "Feb 2028"
  expect stored_board(tab).parcels[0].contract.close_by == day("2027-10-31")
}

test "Undo and Redo keep an extension that this tab hasn't heard of" {
  button = each("Undo", "Redo")
  tab = open_board()
  for _ in 0..2 { tab.press_in("Move Orchard", "right") }
  tab.click("Undo")
  extend_unheard(tab)
  tab.click(button)
  expect stored_board(tab).parcels[0].contract.close_by == day("2027-10-31")
}

type Try = move | walk_away_or_back

test "Put it back takes back the latest run of moves, or else the latest abandoning or restoring" {
  set_time_limit(120s)
  tab = open_board()
  tab.click("Orchard")
  var expected = stored_board(tab), previous: Try? = none
  for _ in 0..3 {
    step = each(Try.move, Try.walk_away_or_back)
    before = stored_board(tab)
    is_active = before.parcels[0].is_active()
    match step {
      :move => tab.press_in("Move Orchard", "right")
      :walk_away_or_back => tab.click(if is_active { "Abandon parcel" } else { "Restore" })
    }

    // An abandoned parcel doesn't move.
    if stored_board(tab) == before { continue }
    if step != :move or previous != some(:move) { expected = before }
    previous = step
  }

  tab.click("Put it back")
  expect stored_board(tab) == expected
}

test "a change that the browser can't save is reported, and lasts until a reload" {
  tab = open_on("2027-01-22", phased_board())
  tab.set_storage_full(true)
  tab.press_in("Move Oak", "right")
  expect tab.is_visible("Your changes couldn't be saved on this device.")
  expect ready_months(tab) == ["Oct 2027", "May 2028", "Dec 2028"]
  tab.reload()
  expect ready_months(tab) == ["Sep 2027", "Apr 2028", "Nov 2028"]
}
