import test_tabs { open_tab }
import ../visits { open_board, ready }

with test_tabs

test "the arrow keys move a parcel, and each step can be undone and redone" {
  tab = open_board()
  tab.press_in("Move Meadow", "left")
  tab.press_in("Move Meadow", "left")
  tab.click("Undo")
  expect ready(tab, "Meadow") == "May 2028"
  tab.press("ctrl+shift+z")
  expect ready(tab, "Meadow") == "Apr 2028" and tab.is_disabled("Redo")
}

test "a move that can't be made isn't a step to undo" {
  tab = open_board()
  tab.press_in("Move Orchard", "left")
  expect ready(tab, "Orchard") == "Dec 2027" and tab.is_disabled("Undo")
}

test "two tabs keep each other's changes" {
  (first, second) = (open_board(), open_tab("/"))
  first.press_in("Move Orchard", "right")
  second.press_in("Move Meadow", "right")
  first.press("ctrl+z")
  for tab in [first, second] {
    expect ready(tab, "Orchard") == "Jan 2028" and ready(tab, "Meadow") == "Jul 2028"
  }
}
