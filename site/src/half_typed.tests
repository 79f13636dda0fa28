// Pressing Save or Abandon parcel while a date is half typed. A browser takes a lone 0 for 01 as
// soon as the focus leaves it.
import clock { FakeClock }
import test_tabs { BrowserTab, css }
import ./oak { edit_oak, show_oak }
import ./rules/examples { day, phased_board }
import ./visits { open_board, read_all, stored_board, until }

with Clock = FakeClock(), test_tabs

const walked_away = "Walked away on"

type Part = month | day | year

fn open_oak() -> BrowserTab {
  Clock.jump_after(0s, until("2027-01-22"))
  tab = open_board(board: phased_board(), has_touch: true)
  tab.resize(1400, 900)
  show_oak(tab)
  tab
}

fn type_in_part(tab: BrowserTab, field: Str, part: Part, digits: Str) {
  tab.focus(field)
  for _ in 0..2 { tab.press("left") }
  for _ in 0..Int(part) { tab.press("right") }
  for digit in digits.chars { tab.press("{digit}") }
}

fn is_refused(tab: BrowserTab) -> Bool {
  reasons = read_all(tab, "dialog .field-error, .walked-away small").join("")
  not reasons.is_empty() and stored_board(tab) == phased_board() and tab.is_disabled("Undo")
}

test "a half-typed deadline isn't saved by a click, or by a second one" {
  tab = open_oak()
  tab.click("Edit")
  type_in_part(tab, "Must close by", :month, "0")
  for _ in 0..2 {
    tab.click("Save")
    expect stored_board(tab).parcels[0].contract.close_by == day("2027-09-30") and is_refused(tab)
  }

  type_in_part(tab, "Must close by", :month, "10312027")
  tab.click("Save")
  expect stored_board(tab).parcels[0].contract.close_by == day("2027-10-31")
}

test "nor is a deposit's half-typed day" {
  tab = open_oak()
  tab.click("Edit")
  type_in_part(tab, "Deposit 2 nonrefundable from", :day, "0")
  tab.click("Save")
  expect is_refused(tab) and tab.count(css("dialog")) == 1
}

test "a half-typed day of walking away isn't recorded by a click near the button's top" {
  tab = open_oak()
  type_in_part(tab, walked_away, :day, "0")
  tab.point_at("Abandon parcel", 20.0, 3.0)
  tab.pointer_down()
  tab.pointer_up()
  expect stored_board(tab).parcels[0].abandoned_on is none and is_refused(tab)
  type_in_part(tab, walked_away, :day, "19")
  tab.click("Abandon parcel")
  expect read_all(tab, ".details .total dd") == ["$136,000"]
  expect stored_board(tab).parcels[0].abandoned_on == day("2027-01-19")
}
