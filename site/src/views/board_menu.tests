import test_tabs { css }
import ../visits { open_board, read_all, ready }

with test_tabs

test "a board is saved to a file, cleared, and opened again" {
  tab = open_board()
  tab.press_in("Move Orchard", "right")
  tab.click("More")
  tab.click("Save to a file")
  tab.click("More")
  tab.click("Start an empty board")
  tab.add_file("board.json", "application/json", tab.downloads()[0].body)
  tab.reload()
  expect tab.is_visible("Start with a town") and tab.is_disabled("Add parcel")
  tab.type(css("input[type=file]"), "board.json")
  expect ready(tab, "Orchard") == "Jan 2028"
}

test "a file that isn't a board changes nothing" {
  tab = open_board()
  tab.add_file("other.json", "application/json", `{}`)
  tab.type(css("input[type=file]"), "other.json")
  expect tab.is_visible("That file isn't a board, so nothing was changed.")
  expect tab.is_disabled("Undo")
}

test "loading the sample can be undone" {
  tab = open_board()
  tab.click("More")
  tab.click("Load the sample")
  expect read_all(tab, ".town h2").size == 3
  tab.click("Undo")
  expect read_all(tab, ".town h2") == ["Alder", "Birch"]
}

test "choosing the sample and then leaving the page doesn't erase the board" {
  tab = open_board()
  tab.click("More")
  tab.click("Load the sample")
  tab.reload()
  expect read_all(tab, ".town h2") == ["Alder", "Birch"]
}
