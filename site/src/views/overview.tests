import clock as device_clock { FakeClock }
import test_tabs { open_tab, wait }
import ../rules/examples { month, orchard, two_towns }
import ../rules/supply { Town }
import ../testing/figures {
  ExitShown, OverviewShown, card_rows, exit_shown, overview, overview_notes, read_all,
}
import ../testing/visits { open_board, open_on }

with Clock = FakeClock(), test_tabs

test "the figures follow a parcel from open to abandoned" {
  tab = open_board()
  expect overview(tab)
    == OverviewShown { runs_out: "Aug 2027", next_to_turn: "$100k", committed: "$71k", lost: "$0" }
  expect overview_notes(tab) == OverviewShown {
    runs_out: "Birch",
    next_to_turn: "Orchard, in 20 days",
    committed: "$100k more is still refundable",
    lost: "0 parcels abandoned",
  }

  tab.click("Orchard")
  tab.click("Abandon parcel")
  expect overview(tab)
    == OverviewShown { runs_out: "Aug 2027", next_to_turn: "$75k", committed: "$0", lost: "$71k" }
}

test "deposits that turn nonrefundable on the same day are added up" {
  var board = two_towns()
  board.put_parcel(orchard(id: 3, town_id: 2))
  tab = open_board(board: board)
  expect overview(tab).next_to_turn == "$200k"
  expect overview_notes(tab).next_to_turn == "2 deposits, in 20 days"
}

test "towns that run out in the same month are all named" {
  var board = two_towns()
  board.put_town(Town { id: 3, name: "Cedar", pace: 1, stock: 5, counted: month("2027-03") })
  tab = open_board(board: board)
  expect overview(tab).runs_out == "Aug 2027" and overview_notes(tab).runs_out == "Birch, Cedar"
}

// Most page tests run on the first of a month, where a figure that ignored the day would look
// right. These two run four days after Orchard's second deposit turned nonrefundable.
test "a deposit that turned earlier this month is committed, and is no longer ahead" {
  tab = open_on("2027-03-25", two_towns())
  expect overview(tab)
    == OverviewShown { runs_out: "Aug 2027", next_to_turn: "$200k", committed: "$171k", lost: "$0" }
  expect overview_notes(tab).committed == "$0 more is still refundable"
  expect read_all(tab, ".coming-up time")[..2] == ["Jun 1", "Jun 20"]
  expect read_all(tab, ".coming-up strong")[..2] == ["Orchard", "Meadow"]
  tab.press_in("Move Orchard", "right")
  expect card_rows(tab).has("Committed so far: $171k")
}

test "abandoning loses that day's deposits, and no more once the land would have been bought" {
  tab = open_on("2027-03-25", two_towns())
  tab.click("Orchard")
  tab.click("Abandon parcel")
  tab.close()
  wait(24h * 200)
  october = open_tab("/")
  october.click("Orchard")
  expect october.is_visible("Abandoned on Mar 25, 2027")
  expect exit_shown(october)
    == ExitShown { deposits: "$150,000", spent: "$21,000", lost: "$171,000", refunded: "$0" }
  expect overview(october).lost == "$171k"
}
