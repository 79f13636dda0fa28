// Removing phases in an abandoned parcel's form.
import clock { FakeClock }
import test_tabs { BrowserTab, css }
import ./rules/examples { day, phased_board }
import ./testing/figures { read_all }
import ./testing/steps { another_tab_saves, edit_parcel }
import ./testing/visits { abandon_oak_on, open_on, stored_board }

with Clock = FakeClock(), test_tabs

fn save_without(tab: BrowserTab, phases: [Int]) {
  edit_parcel(tab, "Oak")
  for number in reverse phases { tab.press_in("Remove phase {number}", "enter") }
  tab.click("Save")
}

fn alder(tab: BrowserTab) -> List<Text> { read_all(tab, ".town-facts, .town .badge") }

fn refusal(phase: Int, lots: Int) -> List<Text> {
  [
    "Saving would take phase {phase}'s {lots} lots from the town, since an abandoned parcel never keeps its last phase. "
      + "A given-up phase has to stay after it.",
  ]
}

test "the phases after a kept one can't all be removed, but some can" {
  tab = abandon_oak_on("2027-10-08")
  abandoned = stored_board(tab)
  supply: List<Text> = ["35 lots · sells 5 a month", "Runs out May 2028"]
  expect alder(tab) == supply
  save_without(tab, [2, 3])
  expect alder(tab) == supply and stored_board(tab) == abandoned
  expect read_all(tab, ".form-error") == refusal(1, 40)
  expect tab.count(css("dialog")) == 1 and tab.count(css(".fields.phase")) == 1
  tab.click("Cancel")
  save_without(tab, [3])
  expect not tab.is_visible(css("dialog")) and alder(tab) == supply
  expect read_all(tab, ".phase-lots")
    == ["40 lots, ready Sep 2027", "30 lots given up, planned for Apr 2028"]
  expect read_all(tab, ".details .total dd")
    == ["$3,316,000", "Of this, $2,409,142 went into the 40 lots you keep."]
}

// Removing phase 2 as well would change the loss, but there's no question.
test "the reason names the kept phase that would be last" {
  tab = abandon_oak_on("2028-04-08")
  abandoned = stored_board(tab)
  is_second_removed = each(false, true)
  save_without(tab, if is_second_removed { [2, 3][..] } else { [3][..] })
  expect alder(tab) == ["35 lots · sells 5 a month", "Runs out Nov 2028"]
  expect read_all(tab, ".form-error")
    == if is_second_removed { refusal(1, 40) } else { refusal(2, 30) }
  expect tab.count(css("dialog")) == 1 and stored_board(tab) == abandoned
}

test "a parcel that keeps nothing can lose all its later phases" {
  tab = abandon_oak_on("2027-01-22")
  save_without(tab, [2, 3])
  expect not tab.is_visible(css("dialog")) and read_all(tab, ".details .total dd") == ["$236,000"]
  expect stored_board(tab).parcels[0].schedule.phases.size == 1
}

test "a refused form can be saved once it has a phase to give up" {
  tab = abandon_oak_on("2027-10-08")
  save_without(tab, [2, 3])
  tab.click("Add a phase")
  tab.type("Phase 2 lots", "1")
  tab.type("Phase 2 wait", "3")
  tab.click("Save")
  expect not tab.is_visible(css("dialog"))
    and read_all(tab, ".town-facts") == ["35 lots · sells 5 a month"]
}

test "the save is refused if another tab has abandoned the parcel, even unheard" {
  tab = open_on("2027-10-08", phased_board())
  edit_parcel(tab, "Oak")
  for number in [3, 2] { tab.press_in("Remove phase {number}", "enter") }
  var board = phased_board()
  board.abandon(1, day("2027-10-08"), day("2027-10-08"))
  another_tab_saves(tab, board, is_heard: each(true, false))
  tab.click("Save")
  expect read_all(tab, ".form-error") == refusal(1, 40) and stored_board(tab) == board
}
