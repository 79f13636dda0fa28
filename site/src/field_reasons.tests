// Where a parcel's form puts the reason for refusing a field, and what that does to the others.
import clock { FakeClock }
import test_tabs { BoundingBox, BrowserTab, css, wait }
import ./rules/examples { day, phased_board, phased_oak }
import ./rules/schedule { Stage }
import ./testing/figures { is_near, read_all, ready, reason_under }
import ./testing/steps { another_tab_saves, edit_parcel }
import ./testing/visits { desktop, open_on, phone, stored_board }

with Clock = FakeClock(), test_tabs

const required = "This is required."

// The narrowest window in which a phase is one row, where its fields have the least room.
const narrow = (641, 800)

// The fields and the remove buttons, once the dialog has finished opening.
fn controls(tab: BrowserTab) -> List<BoundingBox> {
  wait(1s)
  tab.bounding_boxes(css("dialog input, dialog select, dialog [aria-label^=Remove]"))
}

// Whether each control has the column and the size that it had, and the same others in its row.
fn keeps_layout(tab: BrowserTab, before: [BoundingBox]) -> Bool {
  after = controls(tab)
  if after.size != before.size { return false }
  for i, was in before {
    now = after[i]
    if not (is_near(now.x, was.x) and is_near(now.width, was.width)) { return false }
    for j, other in before {
      is_beside = (other.y - was.y).abs() < was.height / 2.0
      if is_beside and not is_near(after[j].y - now.y, other.y - was.y) { return false }
    }
  }

  true
}

test "a new parcel's missing lots and deadline are blamed, and not its price" {
  tab = open_on("2027-01-22", phased_board(), window: desktop)
  tab.click("Add parcel")
  tab.type("Name", "Elm")
  tab.type("Site work cost", "1200000")
  tab.type("Land price ($)", "900000")
  before = controls(tab)
  tab.click("Save")
  expect reason_under(tab, "Lots") == required and reason_under(tab, "Must close by") == required
  expect tab.count(css(".field-error")) == 2 and tab.is_focused("Lots")
  expect keeps_layout(tab, before) and not tab.overflows_horizontally("Site work cost")
  tab.type("Lots", "30")
  tab.type("Must close by", "2028-12-31")
  tab.click("Save")
  expect ready(tab, "Elm") == "Dec 2028"
}

test "a deposit's dates stay whole and in their row while they're out of order" {
  tab = open_on("2027-01-22", phased_board(), window: desktop)
  edit_parcel(tab, "Oak", [("Deposit 2 due", "2027-02-01")])
  before = controls(tab)
  tab.click("Save")
  expect reason_under(tab, "Deposit 2 nonrefundable from")
    == "A deposit can't become nonrefundable before it's paid."
  expect keeps_layout(tab, before) and tab.is_focused("Deposit 2 nonrefundable from")
}

test "a stage, a phase and a deposit each get their own reason" {
  tab = open_on("2027-01-22", phased_board(), window: desktop)
  edit_parcel(tab, "Oak", [
    ("Permits months", "0"), ("Phase 2 wait", "121"), ("Deposit 1 ($)", "abc"),
  ])
  before = controls(tab)
  tab.click("Save")
  expect reason_under(tab, "Permits months") == "Give 1 to 120 months."
  expect reason_under(tab, "Phase 2 wait") == "Give 0 to 120 months."
  expect reason_under(tab, "Deposit 1 ($)") == "Enter a whole number."
  expect keeps_layout(tab, before) and tab.is_focused("Permits months")
  tab.type("Permits months", "4")
  tab.type("Phase 2 wait", "3")
  tab.type("Deposit 1 ($)", "50000")
  tab.click("Save")
  expect not tab.is_visible(css("dialog")) and tab.is_disabled("Undo")
  expect stored_board(tab) == phased_board()
}

test "a reason about several fields can be seen without scrolling" {
  (field, text, reason) = each(
    ("Land price ($)", "100000", "Contract deposits: The deposits come to more than the price."),
    ("Phase 2 lots", "99999", "The phases come to more than 100,000 lots."),
  )

  tab = open_on("2027-01-22", phased_board(), window: desktop)
  edit_parcel(tab, "Oak", [(field, text)])
  before = controls(tab)
  tab.click("Save")
  expect read_all(tab, ".field-error, .form-error") == [reason] and keeps_layout(tab, before)
  shown = tab.bounding_box(css(".field-error, .form-error"))
  frame = tab.bounding_box(css("dialog"))
  expect frame.y <= shown.y and shown.y + shown.height <= frame.y + frame.height
}

// The labels of all the fields that are typed in.
fn typed_fields(phases: Int, deposits: Int) -> List<Text> {
  var fields: List<Text> = ["Name", "Offer starts", "Land price ($)", "Must close by"]
  for stage in Stage.all { fields += ["{stage.label} months", "{stage.label} cost"] }
  for n in 1..=phases {
    if n > 1 { fields.push("Phase {n} wait") }
    fields += ["Phase {n} lots", "Phase {n} months", "Phase {n} cost"]
  }

  for n in 1..=deposits {
    fields += ["Deposit {n} ($)", "Deposit {n} due", "Deposit {n} nonrefundable from"]
  }

  fields
}

// Whether every reason is whole and covers nothing, and the form doesn't scroll sideways.
fn is_all_readable(tab: BrowserTab) -> Bool {
  reasons = tab.bounding_boxes(css(".field-error"))
  others = tab.bounding_boxes(css("dialog :is(label, b, small, h3, button):not(.field-error *)"))

  // Each reason is among the others, and overlaps itself.
  reasons.all(reason => others.count(other => other.overlaps(reason)) == 1)
    and not tab.overflows_horizontally(css("dialog, .field-error"))
}

test "whichever field is emptied, the one reason is under it and nothing moves sideways" {
  set_time_limit(180s)
  tab = open_on("2027-01-22", phased_board(), window: each(desktop, phone))
  edit_parcel(tab, "Oak")
  fields = typed_fields(3, 2)
  expect fields.size == 29 and tab.count(css("dialog input:not([type=checkbox])")) == 29
  before = controls(tab)
  for field in fields {
    good = tab.value(field)
    tab.type(field, "")
    tab.click("Save")
    expect tab.count(css(".field-error, .form-error")) == 1 and tab.is_focused(field)
    expect reason_under(tab, field) is not none
    expect keeps_layout(tab, before) and is_all_readable(tab)
    tab.type(field, good)
  }
}

test "a new parcel's form can have a reason under every field at once" {
  set_time_limit(120s)
  tab = open_on("2027-01-22", phased_board(), window: each(desktop, narrow, phone))
  tab.click("Add parcel")
  for button in ["Add a phase", "Add a deposit"] { tab.click(button) }
  fields = typed_fields(2, 1)
  expect tab.count(css("dialog input:not([type=checkbox])")) == fields.size
  before = controls(tab)
  for field in fields { tab.type(field, "") }
  tab.click("Save")
  expect tab.count(css(".field-error")) == fields.size
  for field in fields { expect reason_under(tab, field) is not none }
  expect keeps_layout(tab, before) and is_all_readable(tab)
}

// These reasons are the longest. They quote the other tab's text, and have buttons of their own.
test "a clash with another tab's save is pointed out under each field too" {
  set_time_limit(120s)
  tab = open_on("2027-01-22", phased_board(), window: each(desktop, narrow, phone))
  mine: List<(Str, Str)> = [
    ("Name", "Old Oak"), ("Phase 1 lots", "41"), ("Phase 2 wait", "4"),
    ("Must close by", "2027-10-31"),
  ]

  edit_parcel(tab, "Oak", mine)
  before = controls(tab)
  headings = tab.bounding_boxes(css("dialog b")).map(it => it.width)
  var oak = phased_oak()
  oak.name = "W".repeat(40)
  oak.schedule.phases[0].lots = 42
  oak.schedule.phases[1].wait = 5
  oak.contract.close_by = day("2027-11-30")
  another_tab_saves(tab, phased_board(oak: oak))
  tab.click("Save")
  for (field, _) in mine {
    expect (reason_under(tab, field) else "").contains("Keep mine")
  }

  expect keeps_layout(tab, before) and is_all_readable(tab)
  expect tab.bounding_boxes(css("dialog b")).map(it => it.width) == headings
}
