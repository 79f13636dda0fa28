import json
import test_tabs { BrowserTab, css, open_tab }
import ../rules/board { Board }
import ../rules/examples { two_towns }
import ../testing/figures { read_all, ready }
import ../testing/old_saves { saved_board }
import ../testing/steps { show_parcel }
import ../testing/visits { open_board, stored_board }

with test_tabs

test "a board is saved to a file, cleared, and opened again" {
  tab = open_board()
  tab.press_in("Move Orchard", "right")
  tab.click("More")
  tab.click("Save to a file")
  tab.click("More")
  tab.click("Start an empty board")
  tab.click("Replace it")
  tab.add_file("board.json", "application/json", tab.downloads()[0].body)
  tab.reload()
  expect tab.is_visible("Start with a town") and tab.is_disabled("Add parcel")
  tab.type(css("input[type=file]"), "board.json")
  expect ready(tab, "Orchard") == "Jan 2028"
}

test "a file from before there were phases opens, with each parcel as one phase" {
  tab = open_tab("/")
  tab.add_file("old.json", "application/json", saved_board)
  tab.type(css("input[type=file]"), "old.json")
  tab.reload()
  show_parcel(tab, "Oak")
  expect ready(tab, "Oak") == "Sep 2027" and read_all(tab, ".arrival") == ["+60"]
  expect read_all(tab, ".stage-row b") == ["1 mo", "3 mo", "4 mo", "1 mo", "6 mo"]
  expect read_all(tab, ".total dd") == ["$2,116,000"]
}

test "a file that isn't a board changes nothing" {
  tab = open_board()
  tab.add_file("other.json", "application/json", `{}`)
  tab.type(css("input[type=file]"), "other.json")
  expect tab.is_visible("That file isn't a board, so nothing was changed.")
  expect tab.is_disabled("Undo")
}

test "loading the sample can be undone" {
  tab = open_board()
  tab.click("More")
  tab.click("Load the sample")
  tab.click("Replace it")
  expect read_all(tab, ".town h2").size == 3
  tab.click("Undo")
  expect read_all(tab, ".town h2") == ["Alder", "Birch"]
}

test "choosing the sample and then leaving the page doesn't erase the board" {
  tab = open_board()
  tab.click("More")
  tab.click("Load the sample")
  tab.reload()
  expect read_all(tab, ".town h2") == ["Alder", "Birch"]
}

table Way | towns: Int {
  empty   | 0
  sample  | 3
  file    | 1
}

fn choose(tab: BrowserTab, way: Way) {
  if way == :file {
    var board = two_towns()
    board.remove_town(1)
    tab.add_file("birch.json", "application/json", json.encode(board))
    return tab.type(css("input[type=file]"), "birch.json")
  }

  tab.click("More")
  tab.click(if way == :empty { "Start an empty board" } else { "Load the sample" })
}

test "someone's own board is replaced only once they agree, whatever replaces it" {
  (way, answer) = (each(Way.empty, Way.sample, Way.file), each("Cancel", "Replace it"))
  tab = open_board()
  choose(tab, way)
  expect stored_board(tab) == two_towns()
  tab.click(answer)
  if answer == "Replace it" {
    expect stored_board(tab).towns.size == way.towns
    tab.click("Undo")
  }

  expect stored_board(tab) == two_towns()
}

test "the untouched sample and an empty board are replaced without a question" {
  way = each(Way.empty, Way.sample, Way.file)
  tab = if each(true, false) { open_tab("/") } else { open_board(board: Board()) }
  choose(tab, way)
  expect not tab.is_visible(css("dialog")) and tab.count(css(".town")) == way.towns
}

test "the question is asked again if the same choice is made after declining" {
  way = each(Way.empty, Way.sample, Way.file)
  tab = open_board()
  choose(tab, way)
  tab.press("escape")
  expect stored_board(tab) == two_towns()
  choose(tab, way)
  tab.click("Replace it")
  expect stored_board(tab).towns.size == way.towns
}
