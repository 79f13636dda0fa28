import test_tabs
import ../rules/examples { month, two_towns }
import ../rules/supply { Town }
import ../testing/figures { read_all }
import ../testing/steps { delete_town }
import ../testing/visits { open_board }

with test_tabs

test "a new town is refused until its fields fit, and is then projected" {
  tab = open_board()
  tab.click("Add town")
  tab.type("Name", " ")
  tab.type("Finished lots", "20")
  tab.type("Homes sold a month", "-4")
  tab.click("Save")
  expect tab.is_visible("Give a short name.")
  expect tab.is_visible("Give a whole number of homes, up to 10,000.")
  tab.type("Name", "Cedar")
  tab.type("Homes sold a month", "4")
  tab.click("Save")
  expect read_all(tab, "[aria-label=Cedar] .badge") == ["Runs out Aug 2027"]
}

test "a new pace applies from this month, and not from an old count" {
  var board = two_towns()
  board.put_town(Town { id: 2, name: "Birch", pace: 2, stock: 11, counted: month("2027-01") })
  tab = open_board(board: board)
  tab.click("Edit Birch")
  expect tab.value("Finished lots") == "7"
  tab.type("Homes sold a month", "1")
  tab.click("Save")
  expect read_all(tab, "[aria-label=Birch] .badge") == ["Runs out Oct 2027"]
}

test "a deleted town comes back with its parcels at Undo" {
  tab = open_board()
  delete_town(tab, "Alder")
  expect read_all(tab, ".town h2, .parcel .name") == ["Birch"]
  tab.click("Undo")
  expect read_all(tab, ".town h2, .parcel .name") == ["Alder", "Orchard", "Meadow", "Birch"]
}
