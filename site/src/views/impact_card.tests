import clock as device_clock { FakeClock }
import test_tabs { css, open_tab, wait }
import ../rules/examples { oak_in_eight, phased_board }
import ../testing/figures { card_rows, lost_shown, percent, read_all, ready, ready_months }
import ../testing/steps { drag_by, edit_parcel, hold, show_parcel }
import ../testing/visits { open_board, open_oak, open_on, stored_board }

with Clock = FakeClock(), test_tabs

test "a drag shows its gap, its missed deadline and its money before it's dropped" {
  tab = open_board()
  hold(tab, "#parcel-1 .stage-permits", 4)
  expect read_all(tab, ".impact h2") == ["Orchard, 4 months later"]
  expect read_all(tab, ".impact li")
    == ["Alder loses 22 sales, Dec 2027 to Mar 2028", "Misses the closing deadline of Sep 15, 2027"]
  expect card_rows(tab) == [
    "Lots ready: Dec 2027 → Apr 2028",
    "Committed so far: $71k",
    "Committed before permits: $261k → $461k",
    "To pay in 12 months: $2.55M → $2.35M",
  ]
}

test "several moves add up, and are put back together" {
  tab = open_board()
  for _ in 0..2 { tab.press_in("Move Meadow", "left") }
  expect read_all(tab, ".impact h2") == ["Meadow, 2 months earlier"]
  expect read_all(tab, ".impact li") == ["No new gap in Alder up to Feb 2030"]
  tab.click("Put it back")
  expect ready(tab, "Meadow") == "Jun 2028" and not tab.is_visible(css(".impact"))
}

test "a second parcel's move is shown and put back by itself" {
  tab = open_board()
  tab.press_in("Move Orchard", "right")
  tab.press_in("Move Meadow", "left")
  expect read_all(tab, ".impact h2") == ["Meadow, 1 month earlier"]
  tab.click("Put it back")
  expect ready(tab, "Orchard") == "Jan 2028" and ready(tab, "Meadow") == "Jun 2028"
}

test "once a move is kept, the next is compared with it" {
  tab = open_board()
  tab.press_in("Move Orchard", "right")
  tab.click("Keep it")
  tab.press_in("Move Orchard", "left")
  expect read_all(tab, ".impact .success") == ["Alder gains 4 sales, Dec 2027"]
  tab.click("Undo")
  expect not tab.is_visible(css(".impact"))
}

test "a drag that can go no earlier says so" {
  (months, is_stopped) = each((-3, false), (-4, true))
  tab = open_board()
  hold(tab, "#parcel-2 .stage-permits", months)
  expect read_all(tab, ".impact h2") == ["Meadow, 3 months earlier"]
  expect tab.is_visible(css(".impact .warning")) == is_stopped
}

test "the supply before a move is outlined until the move is kept" {
  tab = open_board()
  tab.press_in("Move Meadow", "left")

  // Only May 2028 differs. It had 12 lots, and is now the peak of 162.
  expect percent(tab, ".outline", "height") == "7.4"
  tab.click("Keep it")
  expect tab.count(css(".outline")) == 0
}

test "putting back an abandonment keeps the delay that came before it" {
  tab = open_board()
  for _ in 0..2 { tab.press_in("Move Orchard", "right") }
  show_parcel(tab, "Orchard")
  tab.click("Abandon parcel")

  // The delay had already cost December's and January's 10 sales.
  expect read_all(tab, ".impact h2, .impact li")
    == ["Orchard abandoned", "Alder loses 24 sales, Feb to May 2028"]
  tab.click("Put it back")
  expect ready(tab, "Orchard") == "Feb 2028"
  expect read_all(tab, "[aria-label=Alder] .badge") == ["Runs out Dec 2027"]
}

test "on a phone, a card for eight phases keeps its buttons in sight, and leaves room for the details" {
  tab = open_board(board: phased_board(oak: oak_in_eight(3)))
  tab.resize(390, 700)
  show_parcel(tab, "Oak")
  tab.click("Lengthen Phase 1")
  expect read_all(tab, ".impact dt").count(it => it.starts_with("Lots ready")) == 8
  button = tab.bounding_box("Put it back")
  expect button.y + button.height <= 700.0 and tab.bounding_box(css(".details")).height > 100.0
}

test "a hold of an arrow key is put back whole, and that's a step of its own for Undo" {
  as_planned: List<Text> = ["Sep 2027", "Apr 2028", "Nov 2028"]
  tab = open_on("2027-01-22", phased_board())
  tab.focus("Move Oak")
  tab.key_down("right")
  for _ in 1..8 { tab.key_repeat("right") }
  tab.key_up("right")
  expect read_all(tab, ".impact li") == [
    "Alder loses 40 sales, Sep 2027 to Apr 2028",
    "Alder gains 40 sales, Mar to Oct 2029",
    "Misses the closing deadline of Sep 30, 2027",
  ]
  tab.click("Put it back")
  expect ready_months(tab) == as_planned
  tab.click("Undo")
  expect ready_months(tab) == ["May 2028", "Dec 2028", "Jul 2029"]
  expect not tab.is_visible(css(".impact"))
  tab.click("Undo")
  expect ready_months(tab) == as_planned and tab.is_disabled("Undo")
}

test "putting moves back after the month has ended can buy the land, unasked" {
  tab = open_oak("2027-02-28")
  for _ in 0..2 { tab.press_in("Move Oak", "right") }
  expect lost_shown(tab) == "$256,000"
  wait(13h)
  expect read_all(tab, ".parcel small") == ["90 lots · Purchase"]
  expect lost_shown(tab) == "$266,000"
  tab.click("Put it back")
  expect not tab.is_visible(css("dialog")) and lost_shown(tab) == "$2,116,000"
  expect read_all(tab, ".parcel small") == ["90 lots · Phase 1 of 3"]
  tab.click("Undo")
  expect lost_shown(tab) == "$266,000"
}

test "a delay before site work moves every phase, and no deadline" {
  tab = open_oak("2027-01-08")
  drag_by(tab, "#parcel-1 .stage-permits", 8)
  expect read_all(tab, ".impact h2") == ["Oak, 8 months later"]
  expect card_rows(tab)[..3] == [
    "Lots ready, phase 1: Sep 2027 → May 2028",
    "Lots ready, phase 2: Apr 2028 → Dec 2028",
    "Lots ready, phase 3: Nov 2028 → Jul 2029",
  ]
  expect read_all(tab, ".impact li").has("Misses the closing deadline of Sep 30, 2027")
  expect lost_shown(tab) == "$136,000"
}

test "the headline goes by the last phase, and the card gives just those that moved" {
  tab = open_oak("2027-01-08")
  tab.click("Lengthen Phase 1")
  tab.click("Shorten Wait for phase 2")
  expect read_all(tab, ".impact h2") == ["Oak, no earlier or later"]
  expect card_rows(tab).filter(row => row.starts_with("Lots"))
    == ["Lots ready, phase 1: Sep 2027 → Oct 2027"]
  tab.click("Put it back")
  expect stored_board(tab) == phased_board()
}

test "the card goes when another tab gives its parcel a new phase" {
  (tab, other) = (open_oak("2027-01-08"), open_tab("/"))
  tab.click("Lengthen Phase 1")
  edit_parcel(other, "Oak")
  other.click("Add a phase")
  other.type("Phase 4 lots", "5")
  other.click("Save")
  expect not tab.is_visible(css(".impact")) and tab.count(css(".phase-lots")) == 4
}
