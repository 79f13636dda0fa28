// Moving a parcel that has several phases, and what its details and the card then say.
import clock { FakeClock }
import test_tabs { BrowserTab, css, open_tab }
import ./rules/examples { lengths, phased_board }
import ./testing/figures { card_rows, lost_shown, read_all, ready_months }
import ./testing/old_saves { one_phase_board }
import ./testing/steps { edit_parcel, hold }
import ./testing/visits { open_oak, open_on, stored_board, stored_schedule }

with Clock = FakeClock(), test_tabs

fn drag(tab: BrowserTab, part: Str, months: Int) {
  hold(tab, "#parcel-1 {part}", months)
  tab.pointer_up()
}

// Each phase's months, with the waits between them.
fn site_work(tab: BrowserTab) -> List<Int> { lengths(stored_schedule(tab))[4..] }

test "the status names the phase from site work on" {
  (today, status) = each(
    ("2027-02-28", "Purchase"),
    ("2027-08-31", "Phase 1 of 3"),
    ("2027-09-01", "Waiting for phase 2"),
    ("2027-12-31", "Phase 2 of 3"),
    ("2028-04-01", "Waiting for phase 3"),
    ("2028-11-01", "Finished"),
  )

  expect read_all(open_oak(today), ".parcel small, .summary")
    == ["90 lots · {status}", "90 lots for $2,000,000 · {status}"]
}

test "the status of a parcel's only phase is still site work" {
  expect read_all(open_on("2027-08-31", one_phase_board()), ".parcel small")
    == ["60 lots · Site work"]
}

test "the details give each phase's lots and month, and buttons for it and its wait" {
  tab = open_oak("2027-12-08")
  expect read_all(tab, ".phase-lots")
    == ["40 lots, ready Sep 2027", "30 lots, ready Apr 2028", "20 lots, ready Nov 2028"]
  expect tab.is_disabled("Lengthen Phase 1") and tab.is_disabled("Shorten Wait for phase 2")
  for _ in 0..2 { tab.click("Shorten Wait for phase 3") }
  expect tab.is_disabled("Shorten Wait for phase 3") and site_work(tab) == [6, 3, 4, 0, 5]
  for step in ["Wait for phase 2", "Phase 2", "Wait for phase 3"] { tab.click("Lengthen {step}") }
  tab.click("Shorten Phase 3")
  expect read_all(tab, ".stage-row b")[4..] == ["6 mo", "4 mo", "5 mo", "1 mo", "4 mo"]
}

test "a delay before site work moves every phase, and no deadline" {
  tab = open_oak("2027-01-08")
  drag(tab, ".stage-permits", 8)
  expect read_all(tab, ".impact h2") == ["Oak, 8 months later"]
  expect card_rows(tab)[..3] == [
    "Lots ready, phase 1: Sep 2027 → May 2028",
    "Lots ready, phase 2: Apr 2028 → Dec 2028",
    "Lots ready, phase 3: Nov 2028 → Jul 2029",
  ]
  expect read_all(tab, ".impact li").has("Misses the closing deadline of Sep 30, 2027")
  expect lost_shown(tab) == "$136,000"
}

test "once a phase is finished, a drag changes the next one's wait" {
  tab = open_oak("2027-10-08")
  drag(tab, ".bar", 2)
  expect site_work(tab) == [6, 5, 4, 2, 5]
    and ready_months(tab) == ["Sep 2027", "Jun 2028", "Jan 2029"]
  expect read_all(tab, ".impact li") == [
    "Alder loses 5 sales, May 2028",
    "Alder loses 5 sales, Dec 2028",
    "Alder gains 10 sales, Mar to Apr 2029",
  ]
  expect card_rows(tab) == [
    "Lots ready, phase 2: Apr 2028 → Jun 2028",
    "Lots ready, phase 3: Nov 2028 → Jan 2029",
    "Committed so far: $3.32M",
    "To pay in 12 months: $1.20M → $1.00M",
  ]
  expect lost_shown(tab) == "$3,316,000"
  drag(tab, ".bar", -6)
  expect site_work(tab) == [6, 1, 4, 2, 5]
    and read_all(tab, ".parcel small") == ["90 lots · Phase 2 of 3"]
  drag(tab, ".bar", 1)
  expect site_work(tab) == [6, 2, 4, 2, 5]
}

test "the headline goes by the last phase, and the card gives just those that moved" {
  tab = open_oak("2027-01-08")
  tab.click("Lengthen Phase 1")
  tab.click("Shorten Wait for phase 2")
  expect read_all(tab, ".impact h2") == ["Oak, no earlier or later"]
  expect card_rows(tab).filter(row => row.starts_with("Lots"))
    == ["Lots ready, phase 1: Sep 2027 → Oct 2027"]
  tab.click("Put it back")
  expect stored_board(tab) == phased_board()
}

test "the end of a phase or of a wait can be dragged, and the later phases follow" {
  (position, months, expected) = each(
    (5, 2, [8, 3, 4, 2, 5]),
    (6, 2, [6, 5, 4, 2, 5]),
    (6, -5, [6, 0, 4, 2, 5]),
    (7, -1, [6, 3, 3, 2, 5]),
    (8, 1, [6, 3, 4, 3, 5]),
    (9, 3, [6, 3, 4, 2, 8]),
  )

  tab = open_oak("2027-01-08")
  drag(tab, ".stage:nth-child({position}) .handle", months)
  expect site_work(tab) == expected
}

test "a phase that another tab removes in the middle of its drag is let go" {
  (tab, other) = (open_oak("2027-01-08"), open_tab("/"))
  hold(tab, "#parcel-1 .stage:nth-child(9) .handle", 2)
  edit_parcel(other, "Oak")
  other.click("Remove phase 3")
  other.click("Save")
  tab.pointer_up()
  expect site_work(tab) == [6, 3, 4] and ready_months(tab) == ["Sep 2027", "Apr 2028"]
}

test "the card goes when another tab gives its parcel a new phase" {
  (tab, other) = (open_oak("2027-01-08"), open_tab("/"))
  tab.click("Lengthen Phase 1")
  edit_parcel(other, "Oak")
  other.click("Add a phase")
  other.type("Phase 4 lots", "5")
  other.click("Save")
  expect not tab.is_visible(css(".impact")) and tab.count(css(".phase-lots")) == 4
}
