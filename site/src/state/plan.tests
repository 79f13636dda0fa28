import clock as device_clock { FakeClock }
import test_tabs { BrowserTab, open_tab }
import ../rules/board { Board }
import ../rules/calendar { month_text }
import ../rules/examples { day, orchard, phased_board }
import ../rules/parcel { Parcel }
import ../testing/figures { ready, ready_months }
import ../testing/steps { another_tab_saves, delete_parcel, edit_parcel }
import ../testing/visits { open_board, open_on, stored_board }

with Clock = FakeClock(), test_tabs

test "the arrow keys move a parcel, and each step can be undone and redone" {
  tab = open_board()
  tab.press_in("Move Meadow", "left")
  tab.press_in("Move Meadow", "left")
  tab.click("Undo")
  expect ready(tab, "Meadow") == "May 2028"
  tab.press("ctrl+shift+z")
  expect ready(tab, "Meadow") == "Apr 2028" and tab.is_disabled("Redo")
}

test "a move that can't be made isn't a step to undo" {
  tab = open_board()
  tab.press_in("Move Orchard", "left")
  expect ready(tab, "Orchard") == "Dec 2027" and tab.is_disabled("Undo")
}

test "two tabs keep each other's changes" {
  (first, second) = (open_board(), open_tab("/"))
  first.press_in("Move Orchard", "right")
  second.press_in("Move Meadow", "right")
  first.press("ctrl+z")
  for tab in [first, second] {
    expect ready(tab, "Orchard") == "Jan 2028" and ready(tab, "Meadow") == "Jul 2028"
  }
}

// Extends Orchard's contract, as another tab might while this one is frozen.
fn extend_unheard(tab: BrowserTab) {
  var board = stored_board(tab), parcel = copy board.parcels[0]
  parcel.contract.close_by = day("2027-10-31")
  board.put_parcel(parcel)
  another_tab_saves(tab, board, is_heard: false)
}

test "a move, or putting one back, keeps an extension that this tab hasn't heard of" {
  is_put_back = each(true, false)
  tab = open_board()
  tab.press_in("Move Orchard", "right")
  extend_unheard(tab)
  if is_put_back { tab.click("Put it back") } else { tab.press_in("Move Orchard", "right") }
  expect stored_board(tab).parcels[0].contract.close_by == day("2027-10-31")
  expect ready(tab, "Orchard") == if is_put_back { "Jan 2028" } else { "Feb 2028" }
}

test "a delay in the form keeps an extension that was entered while this tab was away" {
  tab = open_board()
  tab.hide()
  extend_unheard(tab)
  tab.show()
  edit_parcel(tab, "Orchard")
  tab.type("Permits months", "6")
  tab.click("Save")
  expect ready(tab, "Orchard") == "Feb 2028"
  expect stored_board(tab).parcels[0].contract.close_by == day("2027-10-31")
}

test "Undo and Redo keep an extension that this tab hasn't heard of" {
  button = each("Undo", "Redo")
  tab = open_board()
  for _ in 0..2 { tab.press_in("Move Orchard", "right") }
  tab.click("Undo")
  extend_unheard(tab)
  tab.click(button)
  expect stored_board(tab).parcels[0].contract.close_by == day("2027-10-31")
}

type Try = move | walk_away_or_back

test "Put it back takes back the latest run of moves, or else the latest abandoning or restoring" {
  set_time_limit(120s)
  tab = open_board()
  tab.click("Orchard")
  var expected = stored_board(tab), previous: Try? = none
  for _ in 0..3 {
    step = each(Try.move, Try.walk_away_or_back)
    before = stored_board(tab)
    is_abandoned = before.parcels[0].is_abandoned()
    match step {
      :move => tab.press_in("Move Orchard", "right")
      :walk_away_or_back => tab.click(if is_abandoned { "Restore" } else { "Abandon parcel" })
    }

    // An abandoned parcel doesn't move.
    if stored_board(tab) == before { continue }
    if step != :move or previous != some(:move) { expected = before }
    previous = step
  }

  tab.click("Put it back")
  expect stored_board(tab) == expected
}

test "a change that the browser can't save is reported, and lasts until a reload" {
  tab = open_on("2027-01-22", phased_board())
  tab.set_storage_full(true)
  tab.press_in("Move Oak", "right")
  expect tab.is_visible("Your changes couldn't be saved on this device.")
  expect ready_months(tab) == ["Oct 2027", "May 2028", "Dec 2028"]
  tab.reload()
  expect ready_months(tab) == ["Sep 2027", "Apr 2028", "Nov 2028"]
}

fn open_with_elm() -> BrowserTab {
  var board = phased_board()
  board.put_parcel(Parcel { ..orchard("2027-06", id: 2), name: "Elm" })
  open_on("2027-01-22", board)
}

fn hold_on_elm(tab: BrowserTab, key: Str, presses: Int) {
  tab.focus("Move Elm")
  tab.key_down(key)
  for _ in 1..presses { tab.key_repeat(key) }
  tab.key_up(key)
}

fn elm_start(tab: BrowserTab) -> Text {
  month_text(stored_board(tab).parcel(2)?.schedule.start else panic("Elm has gone"))
}

// Where Elm starts after each of some clicks on a button.
fn starts_after(tab: BrowserTab, button: Str, clicks: Int) -> List<Text> {
  List.filled_by(clicks, _ => {
    tab.click(button)
    elm_start(tab)
  })
}

test "a deleted parcel can be brought back after two long holds" {
  set_time_limit(120s)
  tab = open_with_elm()
  with_oak = stored_board(tab)
  delete_parcel(tab, "Oak")
  without_oak = stored_board(tab)
  hold_on_elm(tab, "right", 100)
  hold_on_elm(tab, "left", 100)
  expect starts_after(tab, "Undo", 3) == ["Oct 2035", "Jun 2027", "Jun 2027"]
  expect stored_board(tab) == with_oak and tab.is_disabled("Undo")
  expect starts_after(tab, "Redo", 3) == ["Jun 2027", "Oct 2035", "Jun 2027"]
  expect stored_board(tab) == without_oak and tab.is_disabled("Redo")
  for _ in 0..3 { tab.press_in("Move Elm", "right") }
  expect starts_after(tab, "Undo", 3) == ["Aug 2027", "Jul 2027", "Jun 2027"]
}

type Gesture = press | hold_right | hold_left | hold_past_limit | hold_from_shift | hold_from_oak

// The last two reach Elm only with their repeats. Oak can't move left.
fn make(tab: BrowserTab, gesture: Gesture) {
  match gesture {
    :press => hold_on_elm(tab, "right", 1)
    :hold_right => hold_on_elm(tab, "right", 3)
    :hold_left => hold_on_elm(tab, "left", 3)
    :hold_past_limit => hold_on_elm(tab, "left", 9)
    :hold_from_shift => {
      tab.focus("Move Elm")
      for key in ["shift", "right"] { tab.key_down(key) }
      tab.key_up("shift")
      for _ in 0..2 { tab.key_repeat("right") }
      tab.key_up("right")
    }
    :hold_from_oak => {
      tab.focus("Move Oak")
      tab.key_down("left")
      tab.focus("Move Elm")
      for _ in 0..2 { tab.key_repeat("left") }
      tab.key_up("left")
    }
  }
}

test "whichever holds follow one another, each that moves anything is one step" {
  set_time_limit(120s)
  first = Gesture.all[each(0..Gesture.all.size)]
  tab = open_with_elm()
  for second in Gesture.all {
    var boards: List<Board> = [stored_board(tab)]
    for gesture in [first, second] {
      make(tab, gesture)
      if boards.last() != stored_board(tab) { boards.push(stored_board(tab)) }
    }

    expect boards.size > 1
    for board in reverse boards[..boards.size - 1] {
      tab.click("Undo")
      expect stored_board(tab) == board
    }

    expect tab.is_disabled("Undo")
  }
}

test "what a hold moves after an Undo, or after another tab's save, is a step of its own" {
  tab = open_with_elm()
  before = stored_board(tab)
  tab.focus("Move Elm")
  tab.key_down("right")
  tab.key_repeat("right")
  if each(true, false) {
    tab.press("ctrl+z")
  } else {
    another_tab_saves(tab, before, is_heard: each(true, false))
  }

  for _ in 0..3 { tab.key_repeat("right") }
  tab.key_up("right")
  expect elm_start(tab) == "Sep 2027"
  tab.click("Undo")
  expect stored_board(tab) == before and tab.is_disabled("Undo")
}

test "Undo keeps the last 200 steps" {
  set_time_limit(120s)
  tab = open_with_elm()
  for _ in 0..201 { tab.press_in("Move Elm", "right") }
  for _ in 0..200 { tab.press("ctrl+z") }
  expect elm_start(tab) == "Jul 2027" and tab.is_disabled("Undo")
}
