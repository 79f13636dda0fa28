// Adding, retyping and removing phases in a parcel's form.
import clock { FakeClock }
import test_tabs { BrowserTab, css, open_tab }
import ./rules/examples { lengths, month, phased_board, spreads }
import ./rules/schedule { Schedule }
import ./testing/figures {
  available_in, gaps_shown, lost_shown, read_all, ready_months, sums_asked,
}
import ./testing/old_saves { one_phase_board, saved_board }
import ./testing/steps { change_parcel, edit_parcel, mistake, type_all }
import ./testing/visits { open_on, stored_board }

with Clock = FakeClock(), test_tabs

fn add_phase(tab: BrowserTab, number: Int, values: [Str]) {
  tab.click("Add a phase")
  for i, field in ["wait", "lots", "months", "cost"] {
    tab.type("Phase {number} {field}", values[i])
  }
}

fn stored_schedule(tab: BrowserTab) -> Schedule { stored_board(tab).parcels[0].schedule }

test "one save gives an old board's parcel three phases, and one Undo takes them back" {
  tab = open_on("2027-01-08", one_phase_board())
  tab.store(
    :local,
    "board",
    saved_board
      .replace(`"lots":60`, `"lots":90`)
      .replace(`"planned":6,"months":6,"cost":1200000`, `"planned":15,"months":15,"cost":2500000`),
  )
  as_one_phase: List<Text> = ["65 from May 2027 to May 2028", "5 from Dec 2029 to Dec 2029"]
  expect gaps_shown(tab) == as_one_phase

  edit_parcel(tab, "Oak", [
    ("Lots", "40"), ("Site work months", "6"), ("Site work cost", "1200000"),
  ])
  add_phase(tab, 2, ["3", "30", "4", "$800,000"])
  add_phase(tab, 3, ["2", "20", "5", "500000"])
  tab.click("Save")
  expect not tab.is_visible(css("dialog"))
  expect stored_schedule(tab).phases.map(it => (it.wait, it.lots, it.work))
    == phased_board().parcels[0].schedule.phases.map(it => (it.wait, it.lots, it.work))
  expect gaps_shown(tab) == ["20 from May 2027 to Aug 2027", "50 from Mar 2029 to Dec 2029"]
  expect read_all(tab, ".arrival") == ["+40", "+30", "+20"] and available_in(tab, "Apr 2028") == 35

  tab.click("By month")
  rows = read_all(tab, "tbody td").chunks(6).filter(row => row[2] != "0")
  expect rows.map(row => row[1..4].join(" "))
    == ["Sep 2027 40 40", "Apr 2028 30 35", "Nov 2028 20 20"]
  tab.click("Download CSV")
  lines = tab.downloads()[0].body.utf8_lossy().lines().map(line => Text(line))
  for line in ["Alder,2027-09,40,40,5,0", "Alder,2028-04,30,35,5,0", "Alder,2028-11,20,20,5,0"] {
    expect lines.has(line)
  }

  tab.click("Timeline")
  tab.click("Undo")
  expect gaps_shown(tab) == as_one_phase and tab.is_disabled("Undo")
}

test "a new parcel can have phases" {
  tab = open_on("2027-01-08", one_phase_board())
  tab.click("Add parcel")
  type_all(tab, [
    ("Name", "Elm"), ("Lots", "7"), ("Land price ($)", "0"), ("Must close by", "2028-12-31"),
  ])

  tab.click("Add a phase")
  expect tab.is_focused("Phase 2 wait") and tab.value("Phase 1 lots") == "7"
  tab.type("Phase 2 lots", "8")
  tab.click("Save")
  elm = stored_board(tab).parcels[1].schedule
  expect elm.lots() == 15 and lengths(elm) == [1, 3, 9, 1, 9, 0, 9]
}

test "the form takes eight phases but not a ninth, and keeps the first" {
  tab = open_on("2027-01-08", phased_board())
  edit_parcel(tab, "Oak")
  for number in 4..=8 { add_phase(tab, number, ["120", "1", "120", "0"]) }
  expect tab.is_disabled("Add a phase")
  expect tab.is_visible("Remove phase 2") and not tab.is_visible("Remove phase 1")
  tab.click("Save")
  expect stored_schedule(tab).phases.size == 8
}

test "a phase outside the limits is explained, and isn't saved" {
  (field, text, message) = each(
    ("Phase 2 wait", "121", "Give 0 to 120 months."),
    ("Phase 2 wait", "-1", "Give 0 to 120 months."),
    ("Phase 2 lots", "0", "Give 1 to 100,000 lots."),
    ("Phase 2 months", "0", "Give 1 to 120 months."),
    ("Phase 2 lots", "40,001", "The phases come to more than 100,000 lots."),
  )

  tab = open_on("2027-01-08", one_phase_board())
  edit_parcel(tab, "Oak", [("Lots", "60,000")])
  add_phase(tab, 2, ["0", "40,000", "1", "0"])
  good = tab.value(field)
  tab.type(field, text)
  tab.click("Save")
  expect read_all(tab, ".field-error, .form-error") == [message] and tab.is_disabled("Undo")
  tab.type(field, good)
  tab.click("Save")
  expect stored_schedule(tab).lots() == 100_000
}

test "a new length for a phase that has begun is a delay, unless it's called a mistake" {
  tab = open_on("2028-02-08", phased_board())
  edit_parcel(tab, "Oak", [("Phase 2 months", "8")])
  expect lost_shown(tab) == "$3,716,000"
  if each(true, false) {
    tab.click(mistake)
    tab.click("Save")
    expect sums_asked(tab) == ["$3,716,000", "$3,516,000"]
  } else {
    tab.click("Save")
    expect not tab.is_visible(css("dialog")) and lost_shown(tab) == "$3,716,000"
    expect ready_months(tab) == ["Sep 2027", "Aug 2028", "Mar 2029"]
    typed = stored_board(tab)
    tab.click("Undo")
    for _ in 0..4 { tab.press_in("Move Oak", "right") }
    expect stored_board(tab) == typed
  }
}

test "removing a phase asks about the loss, and the next keeps its wait" {
  tab = open_on("2028-02-08", phased_board())
  edit_parcel(tab, "Oak")
  tab.double_click("Remove phase 2")
  tab.click("Save")
  expect sums_asked(tab) == ["$3,716,000", "$3,616,000"]
  tab.click("Save it")
  expect stored_schedule(tab).phases.map(it => it.lots) == [40, 20]
  expect ready_months(tab) == ["Sep 2027", "Apr 2028"]
}

test "a phase that moves up keeps its own spread, and has begun only if it had before the save" {
  var board = phased_board()
  board.delay(1, :end_of(:phase(2)), 2, month("2027-01"))
  (months, planned) = each(("7", 5), ("4", 4), ("9", 9))
  tab = open_on("2028-02-08", board)
  edit_parcel(tab, "Oak", [("Phase 3 months", months)])
  tab.click("Remove phase 2")
  tab.click("Save")
  tab.click("Save it")
  expect spreads(stored_schedule(tab))[4..] == [6, planned]
}

test "a phase that's added in place of one that had begun is spread over its own months" {
  tab = open_on("2028-08-08", phased_board())
  edit_parcel(tab, "Oak")
  tab.click("Remove phase 3")
  add_phase(tab, 3, ["2", "20", "10", "500000"])
  tab.click("Save")
  expect sums_asked(tab) == ["$4,316,000", "$4,216,000"]
}

test "a typed wait can correct the past" {
  tab = open_on("2028-02-08", phased_board())
  change_parcel(tab, "Oak", [("Phase 2 wait", "0")])
  expect sums_asked(tab) == ["$3,716,000", "$4,116,000"]
  tab.click("Save it")
  expect ready_months(tab) == ["Sep 2027", "Jan 2028", "Aug 2028"]
}

test "what's typed for a phase stays with it when another tab removes the one before" {
  (tab, other) = (open_on("2027-01-08", phased_board()), open_tab("/"))
  edit_parcel(tab, "Oak", [("Phase 3 lots", "25")])
  edit_parcel(other, "Oak")
  other.click("Remove phase 2")
  other.click("Save")

  // The first press stops to point out the other change.
  tab.click("Save")
  tab.click("Save")
  expect stored_schedule(other).phases.map(it => (it.wait, it.lots)) == [(0, 40), (2, 25)]
}

test "a count includes the phases that are ready, and the others still arrive" {
  tab = open_on("2027-10-08", phased_board())
  tab.click("Edit Alder")
  expect tab.value("Finished lots") == "35"
  tab.type("Finished lots", "28")
  tab.click("Save")
  expect available_in(tab, "Oct 2027") == 28 and read_all(tab, ".arrival") == ["+30", "+20"]
  expect gaps_shown(tab) == [
    "2 from Mar 2028 to Mar 2028",
    "5 from Oct 2028 to Oct 2028",
    "95 from Mar 2029 to Sep 2030",
  ]
}
