// Most page tests run on the first of a month, where a figure that ignored the day would look
// right. These run on March 25, four days after Orchard's second deposit turned nonrefundable.
import clock { FakeClock }
import test_tabs { open_tab, wait }
import ./rules/examples { two_towns }
import ./testing/figures {
  ExitShown, OverviewShown, card_rows, exit_shown, overview, overview_notes, read_all,
}
import ./testing/visits { open_on }

with Clock = FakeClock(), test_tabs

test "a deposit that turned earlier this month is committed, and is no longer ahead" {
  tab = open_on("2027-03-25", two_towns())
  expect overview(tab)
    == OverviewShown { runs_out: "Aug 2027", next_to_turn: "$200k", committed: "$171k", lost: "$0" }
  expect overview_notes(tab).committed == "$0 more is still refundable"
  expect read_all(tab, ".coming-up time")[..2] == ["Jun 1", "Jun 20"]
  expect read_all(tab, ".coming-up strong")[..2] == ["Orchard", "Meadow"]
  tab.press_in("Move Orchard", "right")
  expect card_rows(tab).has("Committed so far: $171k")
}

test "abandoning loses that day's deposits, and no more once the land would have been bought" {
  tab = open_on("2027-03-25", two_towns())
  tab.click("Orchard")
  tab.click("Abandon parcel")
  tab.close()
  wait(24h * 200)
  october = open_tab("/")
  october.click("Orchard")
  expect october.is_visible("Abandoned on Mar 25, 2027")
  expect exit_shown(october)
    == ExitShown { deposits: "$150,000", spent: "$21,000", lost: "$171,000", refunded: "$0" }
  expect overview(october).lost == "$171k"
}
