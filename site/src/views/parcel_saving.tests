// The question before a save that would change a parcel's loss, and the refusal of one that would
// make a kept phase the last.
import clock as device_clock { FakeClock }
import test_tabs { BrowserTab, css, open_tab, wait }
import ../rules/examples { day, phased_board }
import ../testing/figures {
  exit_shown, length_shown, lost_shown, overview, read_all, spent_and_lost, sums_asked,
}
import ../testing/old_saves { one_phase_board }
import ../testing/steps { another_tab_saves, change_parcel, edit_parcel, mistake, show_parcel }
import ../testing/visits { abandon_oak_on, come_back_on, open_on, stored_board, stored_schedule }
import ./words { dollars }

with Clock = FakeClock(), test_tabs

test "a slip in an abandoned parcel's form doesn't change its loss unasked" {
  var tab = open_on("2027-01-08", one_phase_board())
  show_parcel(tab, "Oak")
  tab.click("Abandon parcel")
  tab = come_back_on(tab, "2027-02-08")
  change_parcel(tab, "Oak", [("Name", "Old Oak")])
  expect not tab.is_visible(css("dialog")) and lost_shown(tab) == "$136,000"
  change_parcel(tab, "Old Oak", [("Offer starts", "2026-01")])
  expect lost_shown(tab) == "$136,000"
  expect sums_asked(tab) == ["$136,000", "$2,716,000"]
  tab.click("Keep editing")
  tab.click("Cancel")
  expect overview(tab).lost == "$136k"
}

// Most of these change the loss on some days and not on others.
const edits: List<(Text, Text)> = [
  ("Name", "Old Oak"),
  ("Lots", "61"),
  ("Offer starts", "2026-01"),
  ("Offer starts", "2027-06"),
  ("Offer cost", "2001"),
  ("Investigation months", "5"),
  ("Permits months", "1"),
  ("Permits months", "8"),
  ("Site work cost", "0"),
  ("Land price ($)", "1900000"),
  ("Must close by", "2027-01-01"),
  ("Deposit 2 ($)", "90000"),
  ("Deposit 2 due", "2027-01-15"),
  ("Deposit 2 nonrefundable from", "2027-01-08"),
]

test "a save asks just when it changes an open or abandoned parcel's loss, and waits for a yes" {
  set_time_limit(120s)
  (today, is_abandoned) = each(("2027-01-08", false), ("2027-04-08", false), ("2027-10-08", true))
  var board = one_phase_board()
  if is_abandoned { board.abandon(1, day("2027-01-08"), day("2027-01-08")) }
  counted_on = day(if is_abandoned { "2027-01-08" } else { today })
  tab = open_on(today, board)
  for (field, text) in edits {
    change_parcel(tab, "Oak", [(field, text)])
    asked = sums_asked(tab)
    if not asked.is_empty() {
      expect stored_board(tab) == board
      tab.click("Save it")
    }

    expect stored_board(tab) != board and not tab.is_visible(css("dialog"))
    sums = [board, stored_board(tab)].map(it => dollars(it.parcels[0].exit_on(counted_on).lost()))
    expect asked == if sums[0] == sums[1] { [] } else { sums }
    tab.click("Undo")
    expect stored_board(tab) == board and tab.is_disabled("Undo")
  }
}

test "a no leaves the form as it was typed, and a yes is one step for Undo" {
  tab = open_on("2027-01-08", one_phase_board())
  edit_parcel(tab, "Oak", [("Permits months", "8")])
  tab.click(mistake)
  tab.click("Save")
  expect sums_asked(tab) == ["$136,000", "$106,000"]
  if each(true, false) { tab.click("Keep editing") } else { tab.press("escape") }
  expect tab.value("Permits months") == "8" and tab.is_checked(mistake)
  expect stored_board(tab) == one_phase_board()
  tab.click("Save")
  expect sums_asked(tab) == ["$136,000", "$106,000"]
  tab.click("Save it")
  expect spent_and_lost(tab) == ("$56,000", "$106,000")
  tab.click("Undo")
  expect exit_shown(tab).spent == "$86,000" and length_shown(tab, "Permits") == "4 mo"
  expect tab.is_disabled("Undo")
}

test "what was typed still counts as unsaved after a no" {
  tab = open_on("2027-01-08", one_phase_board())
  change_parcel(tab, "Oak", [("Permits cost", "100000")])
  tab.click("Keep editing")
  tab.press("escape")
  expect tab.is_visible("Discard what you typed?")
}

test "a second press of Save or Enter isn't a yes" {
  tab = open_on("2027-01-08", one_phase_board())
  edit_parcel(tab, "Oak", [("Permits cost", "100000")])
  if each(true, false) {
    tab.double_click("Save")
  } else {
    for _ in 0..2 { tab.press("enter") }
  }

  expect stored_board(tab) == one_phase_board() and tab.is_visible(css(".parcel-form"))
}

test "nothing is asked about a finished parcel, even if the save reopens it" {
  tab = open_on("2027-09-01", one_phase_board())
  change_parcel(tab, "Oak", [each(("Permits cost", "100000"), ("Permits months", "20"))])
  expect not tab.is_visible(css("dialog")) and stored_board(tab) != one_phase_board()
}

test "if a deposit turns while the question is open, a yes brings the new sums" {
  tab = open_on("2027-01-19", one_phase_board())
  change_parcel(tab, "Oak", [("Permits cost", "100000")])
  expect sums_asked(tab) == ["$136,000", "$151,000"]
  wait(13h)
  tab.click("Save it")
  expect sums_asked(tab) == ["$236,000", "$251,000"] and stored_board(tab) == one_phase_board()
  tab.click("Save it")
  expect lost_shown(tab) == "$251,000"
}

test "an extension that another tab enters during the question, or after a no, is kept" {
  (tab, other) = (open_on("2027-01-08", one_phase_board()), open_tab("/"))
  change_parcel(tab, "Oak", [("Permits cost", "100000")])
  late_answer: Text? = each(some("Save it"), some("Keep editing"), none)
  if late_answer is none { tab.click("Keep editing") }
  change_parcel(other, "Oak", [("Must close by", "2027-10-31")])
  extended = stored_board(other)
  if late_answer is some(answer) { tab.click(answer) }
  expect tab.has_text(css("dialog"), "nothing was saved") == (late_answer == "Save it")
  expect stored_board(tab) == extended
  expect tab.value("Permits cost") == "100000" and tab.value("Must close by") == "2027-10-31"

  // The first press stops to point out the other change.
  tab.click("Save")
  tab.click("Save")
  tab.click("Save it")
  expect lost_shown(other) == "$151,000"
  expect stored_board(tab).parcels[0].contract.close_by == day("2027-10-31")
}

fn save_without(tab: BrowserTab, phases: [Int]) {
  edit_parcel(tab, "Oak")
  for number in reverse phases { tab.press_in("Remove phase {number}", "enter") }
  tab.click("Save")
}

fn alder(tab: BrowserTab) -> List<Text> { read_all(tab, ".town-facts, .town .badge") }

fn kept_phase_refusal(phase: Int, lots: Int) -> List<Text> {
  [
    "Saving would take phase {phase}'s {lots} lots from the town, since an abandoned parcel never keeps its last phase. "
      + "A given-up phase has to stay after it.",
  ]
}

test "the phases after a kept one can't all be removed, but some can" {
  tab = abandon_oak_on("2027-10-08")
  abandoned = stored_board(tab)
  supply: List<Text> = ["35 lots · sells 5 a month", "Runs out May 2028"]
  expect alder(tab) == supply
  save_without(tab, [2, 3])
  expect alder(tab) == supply and stored_board(tab) == abandoned
  expect read_all(tab, ".form-error") == kept_phase_refusal(1, 40)
  expect tab.count(css("dialog")) == 1 and tab.count(css(".fields.phase")) == 1
  tab.click("Cancel")
  save_without(tab, [3])
  expect not tab.is_visible(css("dialog")) and alder(tab) == supply
  expect read_all(tab, ".phase-lots")
    == ["40 lots, ready Sep 2027", "30 lots given up, planned for Apr 2028"]
  expect read_all(tab, ".details .total dd")
    == ["$3,316,000", "Of this, $2,409,142 went into the 40 lots you keep."]
}

// Removing phase 2 as well would change the loss, but there's no question.
test "the reason names the kept phase that would be last" {
  tab = abandon_oak_on("2028-04-08")
  abandoned = stored_board(tab)
  is_second_removed = each(false, true)
  save_without(tab, if is_second_removed { [2, 3][..] } else { [3][..] })
  expect alder(tab) == ["35 lots · sells 5 a month", "Runs out Nov 2028"]
  expect read_all(tab, ".form-error")
    == if is_second_removed { kept_phase_refusal(1, 40) } else { kept_phase_refusal(2, 30) }
  expect tab.count(css("dialog")) == 1 and stored_board(tab) == abandoned
}

test "a parcel that keeps nothing can lose all its later phases" {
  tab = abandon_oak_on("2027-01-22")
  save_without(tab, [2, 3])
  expect not tab.is_visible(css("dialog")) and read_all(tab, ".details .total dd") == ["$236,000"]
  expect stored_schedule(tab).phases.size == 1
}

test "a refused form can be saved once it has a phase to give up" {
  tab = abandon_oak_on("2027-10-08")
  save_without(tab, [2, 3])
  tab.click("Add a phase")
  tab.type("Phase 2 lots", "1")
  tab.type("Phase 2 wait", "3")
  tab.click("Save")
  expect not tab.is_visible(css("dialog"))
    and read_all(tab, ".town-facts") == ["35 lots · sells 5 a month"]
}

test "the save is refused if another tab has abandoned the parcel, even unheard" {
  tab = open_on("2027-10-08", phased_board())
  edit_parcel(tab, "Oak")
  for number in [3, 2] { tab.press_in("Remove phase {number}", "enter") }
  var board = phased_board()
  board.abandon(1, day("2027-10-08"), day("2027-10-08"))
  another_tab_saves(tab, board, is_heard: each(true, false))
  tab.click("Save")
  expect read_all(tab, ".form-error") == kept_phase_refusal(1, 40) and stored_board(tab) == board
}
