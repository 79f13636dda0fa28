import clock as device_clock { FakeClock }
import test_tabs { css, wait }
import ../rules/examples { day, orchard, two_towns }
import ../testing/figures { ExitShown, exit_shown, percent, read_all, ready }
import ../testing/visits { open_board, open_oak, stored_site_work }

with Clock = FakeClock(), test_tabs

test "a click on a bar shows the parcel's dates, and what walking away would lose" {
  tab = open_board()
  tab.click("Move Orchard")
  expect exit_shown(tab)
    == ExitShown { deposits: "$50,000", spent: "$21,000", lost: "$71,000", refunded: "$100,000" }
  tab.click("Meadow")
  expect read_all(tab, ".contract-date > *").chunks(3).map(row => row.join(" ")) == [
    "Jun 20, 2027 Deposit due $75,000",
    "Feb 10, 2028 Turns nonrefundable $75,000",
    "Mar 31, 2028 Closing deadline $2,925,000",
  ]
  tab.press("escape")
  expect not tab.is_visible(css(".exit"))
}

test "abandoning shows the loss and the gap, and restoring closes the gap" {
  tab = open_board()
  tab.click("Orchard")
  tab.double_click("Abandon parcel")
  expect exit_shown(tab, within: ".impact")
    == ExitShown { deposits: "$50,000", spent: "$21,000", lost: "$71,000", refunded: "$100,000" }
  expect read_all(tab, ".impact li") == ["Alder loses 34 sales, Dec 2027 to May 2028"]
  expect read_all(tab, ".arrival") == ["+150"]
  tab.click("Keep it")
  tab.click("Restore")
  expect read_all(tab, ".impact .success") == ["Alder gains 34 sales, Dec 2027 to May 2028"]
}

test "a deposit turns nonrefundable as time passes, unless the parcel was abandoned first" {
  is_abandoned = each(true, false)
  var board = two_towns(), parcel = orchard()
  parcel.contract.deposits[1].nonrefundable_from = day("2027-03-02")
  board.put_parcel(parcel)
  tab = open_board(board: board)
  tab.click("Orchard")
  if is_abandoned { tab.click("Abandon parcel") }
  wait(16h)
  expect read_all(tab, ".details .total dd") == [if is_abandoned { "$71,000" } else { "$171,000" }]
  expect tab.count(css("#parcel-1 .diamond.hard")) == if is_abandoned { 1 } else { 2 }
  if is_abandoned { expect read_all(tab, ".impact .total dd") == ["$71,000"] }
}

test "a stage's buttons change its length, unless it's over" {
  tab = open_board()
  tab.click("Orchard")
  expect tab.is_disabled("Lengthen Offer") and tab.is_disabled("Shorten Investigation")
  tab.double_click("Lengthen Permits")
  tab.click("Shorten Site work")
  expect read_all(tab, ".stage-row b") == ["1 mo", "3 mo", "6 mo", "1 mo", "2 mo"]
  expect read_all(tab, ".stage-row:has([aria-label='Lengthen Permits']) small") == ["to Sep 2027"]
  expect ready(tab, "Orchard") == "Jan 2028"
}

test "the chart of later losses jumps once the land is bought" {
  tab = open_board()
  tab.click("Orchard")
  expect tab.count(css(".waiting div")) == 9
  expect tab.attribute(css(".waiting div:nth-child(6)"), "data-tip")
    == "Walking away on Aug 31, 2027 loses $461,000"

  // That's $2,116,000 in September, out of November's $2,516,000.
  expect percent(tab, ".waiting div:nth-child(7) span", "height") == "84.1"
}

test "the loss from walking away in a later month can be read without a mouse" {
  tab = open_board()
  tab.press_in("Orchard", "enter")
  tab.press_in("Month by month", "enter")
  expect read_all(tab, ".later > :nth-child(6) > *") == ["Aug 31, 2027", "$461,000"]
}

test "every loss that the chart gives a mouse is also listed" {
  (name, months) = each(("Orchard", 9), ("Meadow", 15))
  tab = open_board()
  tab.press_in(name, "enter")
  tab.press_in("Month by month", "enter")
  rows = read_all(tab, ".later > div > *").chunks(2).map(row => row.join(" loses "))
  expect rows.size == months and tab.count(css(".waiting div")) == months
  for i, row in rows {
    expect tab.attribute(css(".waiting div:nth-child({i + 1})"), "data-tip")
      == "Walking away on {row}"
  }
}

test "the details give each phase's lots and month, and buttons for it and its wait" {
  tab = open_oak("2027-12-08")
  expect read_all(tab, ".phase-lots")
    == ["40 lots, ready Sep 2027", "30 lots, ready Apr 2028", "20 lots, ready Nov 2028"]
  expect tab.is_disabled("Lengthen Phase 1") and tab.is_disabled("Shorten Wait for phase 2")
  for _ in 0..2 { tab.click("Shorten Wait for phase 3") }
  expect tab.is_disabled("Shorten Wait for phase 3") and stored_site_work(tab) == [6, 3, 4, 0, 5]
  for step in ["Wait for phase 2", "Phase 2", "Wait for phase 3"] { tab.click("Lengthen {step}") }
  tab.click("Shorten Phase 3")
  expect read_all(tab, ".stage-row b")[4..] == ["6 mo", "4 mo", "5 mo", "1 mo", "4 mo"]
}
