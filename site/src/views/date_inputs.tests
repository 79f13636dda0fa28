// Pressing Save or Abandon parcel while a date is half typed. A browser takes a lone 0 for 01 as
// soon as the focus leaves it.
import clock { FakeClock }
import test_tabs { BrowserTab, css, wait }
import ../rules/examples { day, phased_board }
import ../testing/figures { read_all }
import ../testing/steps { edit_parcel }
import ../testing/visits { desktop, open_oak, stored_board }

with Clock = FakeClock(), test_tabs

const walked_away = "Walked away on"

type Part = month | day | year

fn type_in_part(tab: BrowserTab, field: Str, part: Part, digits: Str) {
  tab.focus(field)
  for _ in 0..2 { tab.press("left") }
  for _ in 0..Int(part) { tab.press("right") }
  for digit in digits.chars { tab.press("{digit}") }
}

fn is_refused(tab: BrowserTab) -> Bool {
  reasons = read_all(tab, "dialog .field-error, .walked-away small").join("")
  not reasons.is_empty() and stored_board(tab) == phased_board() and tab.is_disabled("Undo")
}

test "a half-typed deadline isn't saved by a click, or by a second one" {
  tab = open_oak("2027-01-22", window: desktop, has_touch: true)
  tab.click("Edit")
  type_in_part(tab, "Must close by", :month, "0")
  for _ in 0..2 {
    tab.click("Save")
    expect stored_board(tab).parcels[0].contract.close_by == day("2027-09-30") and is_refused(tab)
  }

  type_in_part(tab, "Must close by", :month, "10312027")
  tab.click("Save")
  expect stored_board(tab).parcels[0].contract.close_by == day("2027-10-31")
}

test "nor is a deposit's half-typed day" {
  tab = open_oak("2027-01-22", window: desktop, has_touch: true)
  tab.click("Edit")
  type_in_part(tab, "Deposit 2 nonrefundable from", :day, "0")
  tab.click("Save")
  expect is_refused(tab) and tab.count(css("dialog")) == 1
}

test "a half-typed day of walking away isn't recorded by a click near the button's top" {
  tab = open_oak("2027-01-22", window: desktop, has_touch: true)
  type_in_part(tab, walked_away, :day, "0")
  tab.point_at("Abandon parcel", 20.0, 3.0)
  tab.pointer_down()
  tab.pointer_up()
  expect stored_board(tab).parcels[0].abandoned_on is none and is_refused(tab)
  type_in_part(tab, walked_away, :month, "01192027")
  tab.click("Abandon parcel")
  expect read_all(tab, ".details .total dd") == ["$136,000"]
  expect stored_board(tab).parcels[0].abandoned_on == day("2027-01-19")
}

type Press = enter | click_top | click_bottom | double_click | tap

// Enter is pressed in the field. Each press is a while after the last, so that none is dropped as
// the second half of a double one.
fn press_button(tab: BrowserTab, button: Str, press: Press) {
  wait(1s)
  box = tab.bounding_box(button)
  match press {
    :enter => tab.press("enter")
    :click_top | :click_bottom => {
      tab.point_at(
        button,
        box.width / 2.0,
        if press == :click_top { 3.0 } else { box.height - 3.0 },
      )
      tab.pointer_down()
      tab.pointer_up()
    }
    :double_click => tab.double_click(button)
    :tap => tab.tap(button)
  }
}

// After the first press, this goes through the field's parts and out of it, and presses again.
fn stays_refused(tab: BrowserTab, field: Str, button: Str, press: Press) -> Bool {
  press_button(tab, button, press)
  if not is_refused(tab) { return false }
  tab.focus(field)
  for _ in 0..4 { tab.press("tab") }
  wait(1s)
  tab.press_in(button, "enter")
  is_refused(tab)
}

const form_dates: List<(Text, Text)> = [
  ("Offer starts", "2026-06"),
  ("Must close by", "2027-09-30"),
  ("Deposit 1 due", "2026-06-15"),
  ("Deposit 1 nonrefundable from", "2026-10-01"),
  ("Deposit 2 due", "2026-12-01"),
  ("Deposit 2 nonrefundable from", "2027-01-20"),
]

test "no way of pressing Save records a half-typed part of any date" {
  set_time_limit(120s)
  press = each(Press.enter, Press.click_top, Press.click_bottom, Press.double_click, Press.tap)
  tab = open_oak("2027-01-22", window: (1400, 1300), has_touch: true)
  tab.click("Edit")
  expect tab.count(css("dialog [type=date], dialog [type=month]")) == form_dates.size
  for i, (field, date) in form_dates {
    // Offer starts has its month by name, and its second part is the year.
    part = if i == 0 { Part.year } else { Part.all[(i + Int(press)) % 3] }
    type_in_part(tab, field, part, "0")
    expect stays_refused(tab, field, "Save", press)
    tab.type(field, date)
  }

  tab.click("Save")
  expect not tab.is_visible(css("dialog")) and stored_board(tab) == phased_board()
}

test "no way of pressing Abandon parcel records a half-typed part of the day" {
  set_time_limit(120s)
  press = each(Press.click_top, Press.click_bottom, Press.double_click, Press.tap)
  tab = open_oak("2027-01-22", window: desktop, has_touch: true)
  for part in Part.all {
    type_in_part(tab, walked_away, part, "0")
    expect stays_refused(tab, walked_away, "Abandon parcel", press)
    tab.type(walked_away, "2027-01-19")
  }

  press_button(tab, "Abandon parcel", press)
  expect stored_board(tab).parcels[0].abandoned_on == day("2027-01-19")
}

test "a date stays refused when the form points to another field first" {
  tab = open_oak("2027-01-22", window: desktop, has_touch: true)
  edit_parcel(tab, "Oak", [("Name", "")])
  type_in_part(tab, "Must close by", :day, "0")
  press_button(tab, "Save", each(Press.enter, Press.click_top))
  tab.type("Name", "Oak")
  tab.click("Save")
  expect is_refused(tab)
}

test "a date that was refused for a missing part can be finished" {
  tab = open_oak("2027-01-22", window: desktop, has_touch: true)
  tab.click("Edit")
  tab.press_in("Must close by", "backspace")
  press_button(tab, "Save", each(Press.enter, Press.click_top))
  expect is_refused(tab)
  for key in ["0", "8"] { tab.press(key) }
  tab.click("Save")
  expect stored_board(tab).parcels[0].contract.close_by == day("2027-08-30")
}

test "a date that the browser filled in before the press is taken as it's shown" {
  tab = open_oak("2027-01-22", window: desktop, has_touch: true)
  tab.click("Edit")

  // An earlier refusal makes no difference.
  type_in_part(tab, "Must close by", :day, "0")
  tab.click("Save")
  type_in_part(tab, "Must close by", :month, "10312027")
  type_in_part(tab, "Must close by", :day, "0")
  tab.focus("Name")
  expect tab.value("Must close by") == "2027-10-01"
  tab.click("Save")
  expect stored_board(tab).parcels[0].contract.close_by == day("2027-10-01")

  type_in_part(tab, walked_away, :day, "0")
  tab.press_in("Abandon parcel", "enter")
  expect stored_board(tab).parcels[0].abandoned_on == day("2027-01-01")
}
