// The question that comes before a save that would change a parcel's Lost figure.
import clock { FakeClock }
import test_tabs { css, open_tab, wait }
import ./rules/examples { day }
import ./rules/supply { Town }
import ./testing/figures {
  exit_shown, length_shown, lost_shown, overview, spent_and_lost, sums_asked,
}
import ./testing/old_saves { one_phase_board }
import ./testing/steps { change_parcel, delete_town, edit_parcel, mistake, show_parcel }
import ./testing/visits { come_back_on, open_on, stored_board }
import ./views/words { dollars }

with Clock = FakeClock(), test_tabs

test "a slip in an abandoned parcel's form doesn't change its loss unasked" {
  var tab = open_on("2027-01-08", one_phase_board())
  show_parcel(tab, "Oak")
  tab.click("Abandon parcel")
  tab = come_back_on(tab, "2027-02-08")
  change_parcel(tab, "Oak", [("Name", "Old Oak")])
  expect not tab.is_visible(css("dialog")) and lost_shown(tab) == "$136,000"
  change_parcel(tab, "Old Oak", [("Offer starts", "2026-01")])
  expect lost_shown(tab) == "$136,000"
  expect sums_asked(tab) == ["$136,000", "$2,716,000"]
  tab.click("Keep editing")
  tab.click("Cancel")
  expect overview(tab).lost == "$136k"
}

// Most of these change the loss on some days and not on others.
const edits: List<(Text, Text)> = [
  ("Name", "Old Oak"),
  ("Lots", "61"),
  ("Offer starts", "2026-01"),
  ("Offer starts", "2027-06"),
  ("Offer cost", "2001"),
  ("Investigation months", "5"),
  ("Permits months", "1"),
  ("Permits months", "8"),
  ("Site work cost", "0"),
  ("Land price ($)", "1900000"),
  ("Must close by", "2027-01-01"),
  ("Deposit 2 ($)", "90000"),
  ("Deposit 2 due", "2027-01-15"),
  ("Deposit 2 nonrefundable from", "2027-01-08"),
]

test "a save asks just when it changes an open or abandoned parcel's loss, and waits for a yes" {
  set_time_limit(120s)
  (today, is_abandoned) = each(("2027-01-08", false), ("2027-04-08", false), ("2027-10-08", true))
  var board = one_phase_board()
  if is_abandoned { board.abandon(1, day("2027-01-08"), day("2027-01-08")) }
  counted_on = day(if is_abandoned { "2027-01-08" } else { today })
  tab = open_on(today, board)
  for (field, text) in edits {
    change_parcel(tab, "Oak", [(field, text)])
    asked = sums_asked(tab)
    if not asked.is_empty() {
      expect stored_board(tab) == board
      tab.click("Save it")
    }

    expect stored_board(tab) != board and not tab.is_visible(css("dialog"))
    sums = [board, stored_board(tab)].map(it => dollars(it.parcels[0].exit_on(counted_on).lost()))
    expect asked == if sums[0] == sums[1] { [] } else { sums }
    tab.click("Undo")
    expect stored_board(tab) == board and tab.is_disabled("Undo")
  }
}

test "a no leaves the form as it was typed, and a yes is one step for Undo" {
  tab = open_on("2027-01-08", one_phase_board())
  edit_parcel(tab, "Oak", [("Permits months", "8")])
  tab.click(mistake)
  tab.click("Save")
  expect sums_asked(tab) == ["$136,000", "$106,000"]
  if each(true, false) { tab.click("Keep editing") } else { tab.press("escape") }
  expect tab.value("Permits months") == "8" and tab.is_checked(mistake)
  expect stored_board(tab) == one_phase_board()
  tab.click("Save")
  expect sums_asked(tab) == ["$136,000", "$106,000"]
  tab.click("Save it")
  expect spent_and_lost(tab) == ("$56,000", "$106,000")
  tab.click("Undo")
  expect exit_shown(tab).spent == "$86,000" and length_shown(tab, "Permits") == "4 mo"
  expect tab.is_disabled("Undo")
}

test "what was typed still counts as unsaved after a no" {
  tab = open_on("2027-01-08", one_phase_board())
  change_parcel(tab, "Oak", [("Permits cost", "100000")])
  tab.click("Keep editing")
  tab.press("escape")
  expect tab.is_visible("Discard what you typed?")
}

test "a second press of Save or Enter isn't a yes" {
  tab = open_on("2027-01-08", one_phase_board())
  edit_parcel(tab, "Oak", [("Permits cost", "100000")])
  if each(true, false) {
    tab.double_click("Save")
  } else {
    for _ in 0..2 { tab.press("enter") }
  }

  expect stored_board(tab) == one_phase_board() and tab.is_visible(css(".parcel-form"))
}

test "nothing is asked about a finished parcel, even if the save reopens it" {
  tab = open_on("2027-09-01", one_phase_board())
  change_parcel(tab, "Oak", [each(("Permits cost", "100000"), ("Permits months", "20"))])
  expect not tab.is_visible(css("dialog")) and stored_board(tab) != one_phase_board()
}

test "if a deposit turns while the question is open, a yes brings the new sums" {
  tab = open_on("2027-01-19", one_phase_board())
  change_parcel(tab, "Oak", [("Permits cost", "100000")])
  expect sums_asked(tab) == ["$136,000", "$151,000"]
  wait(13h)
  tab.click("Save it")
  expect sums_asked(tab) == ["$236,000", "$251,000"] and stored_board(tab) == one_phase_board()
  tab.click("Save it")
  expect lost_shown(tab) == "$251,000"
}

test "an extension that another tab enters during the question, or after a no, is kept" {
  (tab, other) = (open_on("2027-01-08", one_phase_board()), open_tab("/"))
  change_parcel(tab, "Oak", [("Permits cost", "100000")])
  late_answer: Text? = each(some("Save it"), some("Keep editing"), none)
  if late_answer is none { tab.click("Keep editing") }
  change_parcel(other, "Oak", [("Must close by", "2027-10-31")])
  extended = stored_board(other)
  if late_answer is some(answer) { tab.click(answer) }
  expect tab.has_text(css("dialog"), "nothing was saved") == (late_answer == "Save it")
  expect stored_board(tab) == extended
  expect tab.value("Permits cost") == "100000" and tab.value("Must close by") == "2027-10-31"

  // The first press stops to point out the other change.
  tab.click("Save")
  tab.click("Save")
  tab.click("Save it")
  expect lost_shown(other) == "$151,000"
  expect stored_board(tab).parcels[0].contract.close_by == day("2027-10-31")
}

test "the form stays open if another tab deletes the chosen town during the question" {
  var board = one_phase_board()
  board.put_town(Town { ..board.towns[0], id: 2, name: "Birch" })
  (tab, other) = (open_on("2027-01-08", board), open_tab("/"))
  change_parcel(tab, "Oak", [("Town", "Birch"), ("Permits cost", "100000")])
  delete_town(other, "Birch")
  tab.click("Save it")
  expect tab.has_text(css("dialog"), "nothing was saved") and stored_board(tab) == one_phase_board()
}
