// The question that comes before a save that would change a parcel's Lost figure.
import clock { FakeClock }
import test_tabs { BrowserTab, css }
import ./oak { oak_board, open_on, save_oak, show_oak, spent_and_lost }
import ./rules/examples { day }
import ./views/words { dollars }
import ./visits { come_back_on, read_all, stored_board }

with Clock = FakeClock(), test_tabs

// The sums that the page is asking about, or none of them if it isn't asking.
fn sums_asked(tab: BrowserTab) -> List<Text> {
  question = read_all(tab, "dialog:not(.parcel-form) p").join(" ")
  question.split(' ').list().filter(it => it.starts_with("$")).map(it => it.replace(".", ""))
}

test "a slip in an abandoned parcel's form doesn't change its loss unasked" {
  var tab = open_on("2027-01-08")
  show_oak(tab)
  tab.click("Abandon parcel")
  tab = come_back_on(tab, "2027-02-08")
  save_oak(tab, [("Name", "Old Oak")])
  expect not tab.is_visible(css("dialog")) and spent_and_lost(tab)[1] == "$136,000"
  save_oak(tab, [("Offer starts", "2026-01")])
  expect spent_and_lost(tab)[1] == "$136,000"
  expect sums_asked(tab) == ["$136,000", "$2,716,000"]
  tab.click("Keep editing")
  tab.click("Cancel")
  expect read_all(tab, ".overview .value")[3] == "$136k"
}

// Each field of the form is here, and most of them change the loss on some days and not on others.
const edits: List<(Text, Text)> = [
  ("Name", "Old Oak"),
  ("Lots", "61"),
  ("Offer starts", "2026-01"),
  ("Offer starts", "2027-06"),
  ("Offer cost", "2001"),
  ("Investigation months", "5"),
  ("Permits months", "1"),
  ("Permits months", "8"),
  ("Site work cost", "0"),
  ("Land price ($)", "1900000"),
  ("Must close by", "2027-01-01"),
  ("Deposit 2 ($)", "90000"),
  ("Deposit 2 due", "2027-01-15"),
  ("Deposit 2 nonrefundable from", "2027-01-08"),
]

test "a save asks just when it changes an open or abandoned parcel's loss, and waits for a yes" {
  set_time_limit(120s)
  (today, is_abandoned) = each(("2027-01-08", false), ("2027-04-08", false), ("2027-10-08", true))
  var board = oak_board()
  if is_abandoned { board.abandon(1, day("2027-01-08")) }
  counted_on = day(if is_abandoned { "2027-01-08" } else { today })
  tab = open_on(today, board: board)
  for (field, text) in edits {
    save_oak(tab, [(field, text)])
    asked = sums_asked(tab)
    if not asked.is_empty() {
      expect stored_board(tab) == board
      tab.click("Save it")
    }

    expect stored_board(tab) != board and not tab.is_visible(css("dialog"))
    sums = [board, stored_board(tab)].map(it => dollars(it.parcels[0].exit_on(counted_on).lost()))
    expect asked == if sums[0] == sums[1] { [] } else { sums }
    tab.click("Undo")
    expect stored_board(tab) == board and tab.is_disabled("Undo")
  }
}
