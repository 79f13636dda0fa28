// Where a parcel's form puts the reason for refusing a field, and then the fields for its phases.
import clock { FakeClock }
import test_tabs { BoundingBox, BrowserTab, css, wait }
import ../rules/examples { day, lengths, month, phased_board, phased_oak, spreads }
import ../rules/schedule { Stage }
import ../testing/figures {
  available_in, gaps_shown, is_near, lost_shown, read_all, ready, ready_months, reason_under,
  sums_asked,
}
import ../testing/old_saves { one_phase_board, saved_board }
import ../testing/steps { another_tab_saves, change_parcel, edit_parcel, mistake, type_all }
import ../testing/visits { desktop, open_on, phone, stored_board, stored_schedule }

with Clock = FakeClock(), test_tabs

const required = "This is required."

// The narrowest window in which a phase is one row, where its fields have the least room.
const narrow = (641, 800)

// The fields and the remove buttons, once the dialog has finished opening.
fn controls(tab: BrowserTab) -> List<BoundingBox> {
  wait(1s)
  tab.bounding_boxes(css("dialog input, dialog select, dialog [aria-label^=Remove]"))
}

// Whether each control has the column and the size that it had, and the same others in its row.
fn keeps_layout(tab: BrowserTab, before: [BoundingBox]) -> Bool {
  after = controls(tab)
  if after.size != before.size { return false }
  for i, was in before {
    now = after[i]
    if not (is_near(now.x, was.x) and is_near(now.width, was.width)) { return false }
    for j, other in before {
      is_beside = (other.y - was.y).abs() < was.height / 2.0
      if is_beside and not is_near(after[j].y - now.y, other.y - was.y) { return false }
    }
  }

  true
}

test "a new parcel's missing lots and deadline are blamed, and not its price" {
  tab = open_on("2027-01-22", phased_board(), window: desktop)
  tab.click("Add parcel")
  tab.type("Name", "Elm")
  tab.type("Site work cost", "1200000")
  tab.type("Land price ($)", "900000")
  before = controls(tab)
  tab.click("Save")
  expect reason_under(tab, "Lots") == required and reason_under(tab, "Must close by") == required
  expect tab.count(css(".field-error")) == 2 and tab.is_focused("Lots")
  expect keeps_layout(tab, before) and not tab.overflows_horizontally("Site work cost")
  tab.type("Lots", "30")
  tab.type("Must close by", "2028-12-31")
  tab.click("Save")
  expect ready(tab, "Elm") == "Dec 2028"
}

test "a deposit's dates stay whole and in their row while they're out of order" {
  tab = open_on("2027-01-22", phased_board(), window: desktop)
  edit_parcel(tab, "Oak", [("Deposit 2 due", "2027-02-01")])
  before = controls(tab)
  tab.click("Save")
  expect reason_under(tab, "Deposit 2 nonrefundable from")
    == "A deposit can't become nonrefundable before it's paid."
  expect keeps_layout(tab, before) and tab.is_focused("Deposit 2 nonrefundable from")
}

test "a stage, a phase and a deposit each get their own reason" {
  tab = open_on("2027-01-22", phased_board(), window: desktop)
  edit_parcel(tab, "Oak", [
    ("Permits months", "0"), ("Phase 2 wait", "121"), ("Deposit 1 ($)", "abc"),
  ])
  before = controls(tab)
  tab.click("Save")
  expect reason_under(tab, "Permits months") == "Give 1 to 120 months."
  expect reason_under(tab, "Phase 2 wait") == "Give 0 to 120 months."
  expect reason_under(tab, "Deposit 1 ($)") == "Enter a whole number."
  expect keeps_layout(tab, before) and tab.is_focused("Permits months")
  tab.type("Permits months", "4")
  tab.type("Phase 2 wait", "3")
  tab.type("Deposit 1 ($)", "50000")
  tab.click("Save")
  expect not tab.is_visible(css("dialog")) and tab.is_disabled("Undo")
  expect stored_board(tab) == phased_board()
}

test "a reason about several fields can be seen without scrolling" {
  (field, text, reason) = each(
    ("Land price ($)", "100000", "Contract deposits: The deposits come to more than the price."),
    ("Phase 2 lots", "99999", "The phases come to more than 100,000 lots."),
  )

  tab = open_on("2027-01-22", phased_board(), window: desktop)
  edit_parcel(tab, "Oak", [(field, text)])
  before = controls(tab)
  tab.click("Save")
  expect read_all(tab, ".field-error, .form-error") == [reason] and keeps_layout(tab, before)
  shown = tab.bounding_box(css(".field-error, .form-error"))
  frame = tab.bounding_box(css("dialog"))
  expect frame.y <= shown.y and shown.y + shown.height <= frame.y + frame.height
}

// The labels of all the fields that are typed in.
fn typed_fields(phases: Int, deposits: Int) -> List<Text> {
  var fields: List<Text> = ["Name", "Offer starts", "Land price ($)", "Must close by"]
  for stage in Stage.all { fields += ["{stage.label} months", "{stage.label} cost"] }
  for n in 1..=phases {
    if n > 1 { fields.push("Phase {n} wait") }
    fields += ["Phase {n} lots", "Phase {n} months", "Phase {n} cost"]
  }

  for n in 1..=deposits {
    fields += ["Deposit {n} ($)", "Deposit {n} due", "Deposit {n} nonrefundable from"]
  }

  fields
}

// Whether every reason is whole and covers nothing, and the form doesn't scroll sideways.
fn is_all_readable(tab: BrowserTab) -> Bool {
  reasons = tab.bounding_boxes(css(".field-error"))
  others = tab.bounding_boxes(css("dialog :is(label, b, small, h3, button):not(.field-error *)"))

  // Each reason is among the others, and overlaps itself.
  reasons.all(reason => others.count(other => other.overlaps(reason)) == 1)
    and not tab.overflows_horizontally(css("dialog, .field-error"))
}

test "whichever field is emptied, the one reason is under it and nothing moves sideways" {
  set_time_limit(180s)
  tab = open_on("2027-01-22", phased_board(), window: each(desktop, phone))
  edit_parcel(tab, "Oak")
  fields = typed_fields(3, 2)
  expect fields.size == 29 and tab.count(css("dialog input:not([type=checkbox])")) == 29
  before = controls(tab)
  for field in fields {
    good = tab.value(field)
    tab.type(field, "")
    tab.click("Save")
    expect tab.count(css(".field-error, .form-error")) == 1 and tab.is_focused(field)
    expect reason_under(tab, field) is not none
    expect keeps_layout(tab, before) and is_all_readable(tab)
    tab.type(field, good)
  }
}

test "a new parcel's form can have a reason under every field at once" {
  set_time_limit(120s)
  tab = open_on("2027-01-22", phased_board(), window: each(desktop, narrow, phone))
  tab.click("Add parcel")
  for button in ["Add a phase", "Add a deposit"] { tab.click(button) }
  fields = typed_fields(2, 1)
  expect tab.count(css("dialog input:not([type=checkbox])")) == fields.size
  before = controls(tab)
  for field in fields { tab.type(field, "") }
  tab.click("Save")
  expect tab.count(css(".field-error")) == fields.size
  for field in fields { expect reason_under(tab, field) is not none }
  expect keeps_layout(tab, before) and is_all_readable(tab)
}

// These reasons are the longest. They quote the other tab's text, and have buttons of their own.
test "a clash with another tab's save is pointed out under each field too" {
  set_time_limit(120s)
  tab = open_on("2027-01-22", phased_board(), window: each(desktop, narrow, phone))
  mine: List<(Str, Str)> = [
    ("Name", "Old Oak"), ("Phase 1 lots", "41"), ("Phase 2 wait", "4"),
    ("Must close by", "2027-10-31"),
  ]

  edit_parcel(tab, "Oak", mine)
  before = controls(tab)
  headings = tab.bounding_boxes(css("dialog b")).map(it => it.width)
  var oak = phased_oak()
  oak.name = "W".repeat(40)
  oak.schedule.phases[0].lots = 42
  oak.schedule.phases[1].wait = 5
  oak.contract.close_by = day("2027-11-30")
  another_tab_saves(tab, phased_board(oak: oak))
  tab.click("Save")
  for (field, _) in mine {
    expect (reason_under(tab, field) else "").contains("Keep mine")
  }

  expect keeps_layout(tab, before) and is_all_readable(tab)
  expect tab.bounding_boxes(css("dialog b")).map(it => it.width) == headings
}

fn enter_phase(tab: BrowserTab, number: Int, values: [Str]) {
  tab.click("Add a phase")
  for i, field in ["wait", "lots", "months", "cost"] {
    tab.type("Phase {number} {field}", values[i])
  }
}

test "one save gives an old board's parcel three phases, and one Undo takes them back" {
  tab = open_on("2027-01-08", one_phase_board())
  tab.store(
    :local,
    "board",
    saved_board
      .replace(`"lots":60`, `"lots":90`)
      .replace(`"planned":6,"months":6,"cost":1200000`, `"planned":15,"months":15,"cost":2500000`),
  )
  as_one_phase: List<Text> = ["65 from May 2027 to May 2028", "5 from Dec 2029 to Dec 2029"]
  expect gaps_shown(tab) == as_one_phase

  edit_parcel(tab, "Oak", [
    ("Lots", "40"), ("Site work months", "6"), ("Site work cost", "1200000"),
  ])
  enter_phase(tab, 2, ["3", "30", "4", "$800,000"])
  enter_phase(tab, 3, ["2", "20", "5", "500000"])
  tab.click("Save")
  expect not tab.is_visible(css("dialog"))
  expect stored_schedule(tab).phases.map(it => (it.wait, it.lots, it.work))
    == phased_board().parcels[0].schedule.phases.map(it => (it.wait, it.lots, it.work))
  expect gaps_shown(tab) == ["20 from May 2027 to Aug 2027", "50 from Mar 2029 to Dec 2029"]
  expect read_all(tab, ".arrival") == ["+40", "+30", "+20"] and available_in(tab, "Apr 2028") == 35

  tab.click("By month")
  rows = read_all(tab, "tbody td").chunks(6).filter(row => row[2] != "0")
  expect rows.map(row => row[1..4].join(" "))
    == ["Sep 2027 40 40", "Apr 2028 30 35", "Nov 2028 20 20"]
  tab.click("Download CSV")
  lines = tab.downloads()[0].body.utf8_lossy().lines().map(line => Text(line))
  for line in ["Alder,2027-09,40,40,5,0", "Alder,2028-04,30,35,5,0", "Alder,2028-11,20,20,5,0"] {
    expect lines.has(line)
  }

  tab.click("Timeline")
  tab.click("Undo")
  expect gaps_shown(tab) == as_one_phase and tab.is_disabled("Undo")
}

test "a new parcel can have phases" {
  tab = open_on("2027-01-08", one_phase_board())
  tab.click("Add parcel")
  type_all(tab, [
    ("Name", "Elm"), ("Lots", "7"), ("Land price ($)", "0"), ("Must close by", "2028-12-31"),
  ])

  tab.click("Add a phase")
  expect tab.is_focused("Phase 2 wait") and tab.value("Phase 1 lots") == "7"
  tab.type("Phase 2 lots", "8")
  tab.click("Save")
  elm = stored_board(tab).parcels[1].schedule
  expect elm.lots() == 15 and lengths(elm) == [1, 3, 9, 1, 9, 0, 9]
}

test "the form takes eight phases but not a ninth, and keeps the first" {
  tab = open_on("2027-01-08", phased_board())
  edit_parcel(tab, "Oak")
  for number in 4..=8 { enter_phase(tab, number, ["120", "1", "120", "0"]) }
  expect tab.is_disabled("Add a phase")
  expect tab.is_visible("Remove phase 2") and not tab.is_visible("Remove phase 1")
  tab.click("Save")
  expect stored_schedule(tab).phases.size == 8
}

test "a phase outside the limits is explained, and isn't saved" {
  (field, text, message) = each(
    ("Phase 2 wait", "121", "Give 0 to 120 months."),
    ("Phase 2 wait", "-1", "Give 0 to 120 months."),
    ("Phase 2 lots", "0", "Give 1 to 100,000 lots."),
    ("Phase 2 months", "0", "Give 1 to 120 months."),
    ("Phase 2 lots", "40,001", "The phases come to more than 100,000 lots."),
  )

  tab = open_on("2027-01-08", one_phase_board())
  edit_parcel(tab, "Oak", [("Lots", "60,000")])
  enter_phase(tab, 2, ["0", "40,000", "1", "0"])
  good = tab.value(field)
  tab.type(field, text)
  tab.click("Save")
  expect read_all(tab, ".field-error, .form-error") == [message] and tab.is_disabled("Undo")
  tab.type(field, good)
  tab.click("Save")
  expect stored_schedule(tab).lots() == 100_000
}

test "a new length for a phase that has begun is a delay, unless it's called a mistake" {
  tab = open_on("2028-02-08", phased_board())
  edit_parcel(tab, "Oak", [("Phase 2 months", "8")])
  expect lost_shown(tab) == "$3,716,000"
  if each(true, false) {
    tab.click(mistake)
    tab.click("Save")
    expect sums_asked(tab) == ["$3,716,000", "$3,516,000"]
  } else {
    tab.click("Save")
    expect not tab.is_visible(css("dialog")) and lost_shown(tab) == "$3,716,000"
    expect ready_months(tab) == ["Sep 2027", "Aug 2028", "Mar 2029"]
    typed = stored_board(tab)
    tab.click("Undo")
    for _ in 0..4 { tab.press_in("Move Oak", "right") }
    expect stored_board(tab) == typed
  }
}

test "removing a phase asks about the loss, and the next keeps its wait" {
  tab = open_on("2028-02-08", phased_board())
  edit_parcel(tab, "Oak")
  tab.double_click("Remove phase 2")
  tab.click("Save")
  expect sums_asked(tab) == ["$3,716,000", "$3,616,000"]
  tab.click("Save it")
  expect stored_schedule(tab).phases.map(it => it.lots) == [40, 20]
  expect ready_months(tab) == ["Sep 2027", "Apr 2028"]
}

test "a phase that moves up keeps its own spread, and has begun only if it had before the save" {
  var board = phased_board()
  board.delay(1, :end_of(:phase(2)), 2, month("2027-01"))
  (months, planned) = each(("7", 5), ("4", 4), ("9", 9))
  tab = open_on("2028-02-08", board)
  edit_parcel(tab, "Oak", [("Phase 3 months", months)])
  tab.click("Remove phase 2")
  tab.click("Save")
  tab.click("Save it")
  expect spreads(stored_schedule(tab))[4..] == [6, planned]
}

test "a phase that's added in place of one that had begun is spread over its own months" {
  tab = open_on("2028-08-08", phased_board())
  edit_parcel(tab, "Oak")
  tab.click("Remove phase 3")
  enter_phase(tab, 3, ["2", "20", "10", "500000"])
  tab.click("Save")
  expect sums_asked(tab) == ["$4,316,000", "$4,216,000"]
}

test "a typed wait can correct the past" {
  tab = open_on("2028-02-08", phased_board())
  change_parcel(tab, "Oak", [("Phase 2 wait", "0")])
  expect sums_asked(tab) == ["$3,716,000", "$4,116,000"]
  tab.click("Save it")
  expect ready_months(tab) == ["Sep 2027", "Jan 2028", "Aug 2028"]
}
