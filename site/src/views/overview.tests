import test_tabs
import ../rules/examples { day, month, orchard, two_towns }
import ../rules/supply { Town }
import ../testing/figures { OverviewShown, overview, overview_notes, read_all }
import ../testing/visits { open_board }

with test_tabs

test "the figures follow a parcel from open to abandoned" {
  tab = open_board()
  expect overview(tab)
    == OverviewShown { runs_out: "Aug 2027", next_to_turn: "$100k", committed: "$71k", lost: "$0" }
  expect overview_notes(tab) == OverviewShown {
    runs_out: "Birch",
    next_to_turn: "Orchard, in 20 days",
    committed: "$100k more is still refundable",
    lost: "0 parcels abandoned",
  }

  tab.click("Orchard")
  tab.click("Abandon parcel")
  expect overview(tab)
    == OverviewShown { runs_out: "Aug 2027", next_to_turn: "$75k", committed: "$0", lost: "$71k" }
}

test "the dates ahead are in order, and a delay changes only their warnings" {
  tab = open_board()
  dates: List<Text> = ["Mar 21", "Jun 1", "Jun 20", "Aug 5", "Sep 15", "Feb 10", "Mar 31"]
  expect read_all(tab, ".coming-up time") == dates
  expect read_all(tab, ".coming-up b")
    == ["$100,000", "$200,000", "$75,000", "$200,000", "$1,650,000", "$75,000", "$2,925,000"]
  expect read_all(tab, ".caution") == ["Before permits are in"]
  for _ in 0..2 { tab.press_in("Move Orchard", "right") }
  expect read_all(tab, ".coming-up time") == dates
  expect read_all(tab, ".caution")
    == ["Before permits are in", "Before permits are in", "The plan is 1 month late"]
}

test "a closing deadline that has been missed stays at the top" {
  var board = two_towns(), parcel = orchard()
  parcel.contract.close_by = day("2027-02-26")
  board.put_parcel(parcel)
  expect read_all(open_board(board: board), ".when small")[0] == "3 days ago"
}

test "deposits that turn nonrefundable on the same day are added up" {
  var board = two_towns()
  board.put_parcel(orchard(id: 3, town_id: 2))
  tab = open_board(board: board)
  expect overview(tab).next_to_turn == "$200k"
  expect overview_notes(tab).next_to_turn == "2 deposits, in 20 days"
}

test "towns that run out in the same month are all named" {
  var board = two_towns()
  board.put_town(Town { id: 3, name: "Cedar", pace: 1, stock: 5, counted: month("2027-03") })
  tab = open_board(board: board)
  expect overview(tab).runs_out == "Aug 2027" and overview_notes(tab).runs_out == "Birch, Cedar"
}
