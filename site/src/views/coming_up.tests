// What the page says of a contract's date as it comes and goes.
import clock as device_clock { FakeClock }
import test_tabs { BrowserTab, css }
import ../rules/contract { Deposit }
import ../rules/examples { day, orchard, two_towns }
import ../testing/figures { exit_shown, lost_shown, overview, overview_notes, read_all }
import ../testing/old_saves { one_phase_board }
import ../testing/steps { change_parcel, edit_parcel, show_parcel }
import ../testing/visits { come_back_on, open_board, open_on }

with Clock = FakeClock(), test_tabs

// The amount and the label of each deposit that Coming up lists by its nonrefundable date.
fn turning(tab: BrowserTab) -> List<Text> {
  labels = read_all(tab, ".kind-nonrefundable .what .muted")
  amounts = read_all(tab, ".kind-nonrefundable b")
  List.filled_by(labels.size, i => "{amounts[i]} {labels[i]}")
}

test "on its own day, a deposit is already nonrefundable, and isn't the next to turn" {
  var tab = open_on("2027-01-08", one_phase_board())
  edit_parcel(tab, "Oak")
  tab.click("Add a deposit")
  tab.type("Deposit 3 ($)", "25000")
  tab.type("Deposit 3 due", "2027-02-10")
  tab.type("Deposit 3 nonrefundable from", "2027-02-10")
  tab.click("Save")
  expect not tab.is_visible(css("dialog"))

  tab = come_back_on(tab, "2027-01-19")
  expect overview(tab).next_to_turn == "$100k"
  expect overview_notes(tab).next_to_turn == "Oak, tomorrow"

  tab = come_back_on(tab, "2027-01-20")
  expect overview(tab).next_to_turn == "$25k"
  expect overview_notes(tab).next_to_turn == "Oak, in 21 days"
  expect turning(tab) == ["$100,000 Already nonrefundable", "$25,000 Turns nonrefundable"]
  show_parcel(tab, "Oak")
  expect lost_shown(tab) == "$236,000"

  tab = come_back_on(tab, "2027-01-21")
  expect turning(tab) == ["$25,000 Turns nonrefundable"]
}

test "wherever a deposit is shown, it's still ahead just while walking away would get it back" {
  today = each("2026-12-31", "2027-01-01", "2027-01-20")
  days_ahead = each(-1, 0, 1)
  turns_on = day(today).plus_days(days_ahead) else panic("that isn't a date")
  var board = one_phase_board(), oak = copy board.parcels[0]
  oak.contract.deposits = [
    Deposit { amount: 700, due: day("2026-06-15"), nonrefundable_from: turns_on },
  ]
  board.put_parcel(oak)
  tab = open_on(today, board)
  (next, listed) = (overview(tab).next_to_turn, turning(tab))
  show_parcel(tab, "Oak")
  is_refundable = exit_shown(tab).refunded == "$700"
  expect next == if is_refundable { "$700" } else { "None" }
  expect listed.has("$700 Turns nonrefundable") == is_refundable
  expect listed.has("$700 Already nonrefundable") == (days_ahead == 0)
  expect read_all(tab, ".contract-date:not(.muted) b").has("$700") == is_refundable
  expect tab.count(css("#parcel-1 .diamond.hard")) == if is_refundable { 0 } else { 1 }
}

const check_it = "The deadline has passed. Check that it closed."

fn closing_warnings(tab: BrowserTab) -> List<Text> { read_all(tab, ".kind-closing .caution") }

test "a closing deadline that has gone by is warned of, until it's no longer listed" {
  var tab = open_on("2027-01-08", one_phase_board())
  change_parcel(tab, "Oak", [("Must close by", "2027-02-01")])
  tab = come_back_on(tab, "2027-02-01")
  expect tab.count(css(".kind-closing")) == 1 and closing_warnings(tab).is_empty()
  for today in ["2027-02-02", "2027-02-28"] {
    tab = come_back_on(tab, today)
    expect closing_warnings(tab) == [check_it]
    expect tab.count(css(".close-by")) == 1 and tab.count(css(".close-by.late, .overrun")) == 0
  }

  tab = come_back_on(tab, "2027-03-01")
  expect tab.count(css(".kind-closing")) == 0
}

// Oak is planned to close in February.
test "a listed closing deadline has no warning just when it's still ahead and the plan meets it" {
  close_by = day(each("2027-01-31", "2027-02-01", "2027-02-15", "2027-02-28", "2027-03-01"))
  today = each("2027-01-31", "2027-02-01", "2027-02-02", "2027-02-16", "2027-02-28")
  var board = one_phase_board(), oak = copy board.parcels[0]
  oak.contract.close_by = close_by
  board.put_parcel(oak)
  tab = open_on(today, board)
  is_late = close_by.month == 1
  expect tab.count(css(".kind-closing")) == 1 and tab.is_visible(css(".close-by.late")) == is_late
  expect closing_warnings(tab)
    == if is_late {
      ["The plan is 1 month late"]
    } else if close_by < day(today) {
      [check_it]
    } else {
      []
    }
}

test "the dates ahead are in order, and a delay changes only their warnings" {
  tab = open_board()
  dates: List<Text> = ["Mar 21", "Jun 1", "Jun 20", "Aug 5", "Sep 15", "Feb 10", "Mar 31"]
  expect read_all(tab, ".coming-up time") == dates
  expect read_all(tab, ".coming-up b")
    == ["$100,000", "$200,000", "$75,000", "$200,000", "$1,650,000", "$75,000", "$2,925,000"]
  expect read_all(tab, ".caution") == ["Before permits are in"]
  for _ in 0..2 { tab.press_in("Move Orchard", "right") }
  expect read_all(tab, ".coming-up time") == dates
  expect read_all(tab, ".caution")
    == ["Before permits are in", "Before permits are in", "The plan is 1 month late"]
}

test "a closing deadline that has been missed stays at the top" {
  var board = two_towns(), parcel = orchard()
  parcel.contract.close_by = day("2027-02-26")
  board.put_parcel(parcel)
  expect read_all(open_board(board: board), ".when small")[0] == "3 days ago"
}
