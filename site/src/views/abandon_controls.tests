// Abandoning a parcel as of the day on which it was really given up.
import clock as device_clock { FakeClock }
import test_tabs { BrowserTab, css, open_tab, wait }
import ../rules/calendar { day_text, month_of, month_text }
import ../rules/examples { day, month, orchard, phased_board, phased_oak }
import ../testing/figures {
  ExitShown, available_in, exit_heading, exit_shown, lost_shown, overview, read_all,
}
import ../testing/steps { another_tab_saves, show_parcel }
import ../testing/visits { come_back_on, open_before_midnight, open_oak, open_on, stored_board }

with Clock = FakeClock(), test_tabs

const field = "Walked away on"

const january_19 = ExitShown {
  deposits: "$50,000",
  spent: "$86,000",
  lost: "$136,000",
  refunded: "$100,000",
}

const january_20 = ExitShown {
  deposits: "$150,000",
  spent: "$86,000",
  lost: "$236,000",
  refunded: "$0",
}

fn abandon_as_of(tab: BrowserTab, entered: Str) {
  tab.type(field, entered)
  tab.click("Abandon parcel")
}

fn reason(tab: BrowserTab) -> Text { read_all(tab, ".walked-away small").join("") }

fn is_untouched(tab: BrowserTab) -> Bool {
  stored_board(tab) == phased_board() and tab.is_disabled("Undo")
}

test "a deposit that was got back isn't lost, then or later" {
  var tab = open_oak("2027-01-22")
  expect tab.value(field) == "2027-01-22" and exit_heading(tab) == "If you walk away today"
  expect exit_shown(tab) == january_20
  tab.type(field, "2027-01-19")
  expect exit_heading(tab) == "If you walked away on Jan 19, 2027" and exit_shown(tab) == january_19
  expect overview(tab).committed == "$236k" and overview(tab).lost == "$0" and is_untouched(tab)
  tab.click("Abandon parcel")
  expect exit_heading(tab) == "Abandoned on Jan 19, 2027" and exit_shown(tab) == january_19
  expect overview(tab).committed == "$0" and overview(tab).lost == "$136k"
  expect exit_shown(tab, within: ".impact") == january_19
  expect read_all(tab, ".impact li") == ["Alder loses 90 sales, Sep 2027 to Feb 2029"]
  tab = come_back_on(tab, "2027-03-08")
  show_parcel(tab, "Oak")
  expect exit_heading(tab) == "Abandoned on Jan 19, 2027" and exit_shown(tab) == january_19
}

test "entering a day changes nothing, and closing the details forgets it" {
  tab = open_oak("2027-01-22")
  tab.type(field, "2027-01-20")
  expect exit_heading(tab) == "If you walked away on Jan 20, 2027" and exit_shown(tab) == january_20
  tab.type(field, "2026-05-31")
  expect exit_shown(tab) == ExitShown { deposits: "$0", spent: "$0", lost: "$0", refunded: "$0" }
  tab.press_in(field, "enter")
  tab.click("Close details")
  show_parcel(tab, "Oak")
  expect tab.value(field) == "2027-01-22" and exit_shown(tab) == january_20 and is_untouched(tab)
}

test "the day goes back to today when the details show another parcel" {
  var board = phased_board()
  board.put_parcel(orchard(id: 2))
  tab = open_on("2027-01-22", board)
  show_parcel(tab, "Oak")
  tab.type(field, each("2027-01-19", ""))
  tab.click("Orchard")
  expect tab.value(field) == "2027-01-22" and reason(tab) == ""
  show_parcel(tab, "Oak")
  expect tab.value(field) == "2027-01-22"
}

test "land that was never bought isn't lost" {
  tab = open_oak("2027-03-03")
  expect lost_shown(tab) == "$2,116,000"
  tab.type(field, "2027-03-01")
  expect exit_heading(tab) == "If you walked away on Mar 1, 2027"
    and lost_shown(tab) == "$2,116,000"
  abandon_as_of(tab, "2027-02-28")
  expect exit_heading(tab) == "Abandoned on Feb 28, 2027"
  expect exit_shown(tab)
    == ExitShown { deposits: "$150,000", spent: "$106,000", lost: "$256,000", refunded: "$0" }
}

test "a day that can't be taken is refused with a reason, until it's mended" {
  (entered, why) = each(
    ("2027-01-23", "That's after today. Give Jan 22, 2027 or earlier."),
    ("1999-12-31", "Give a whole date, from 2000 up to today."),
    ("2100-01-01", "Give a whole date, from 2000 up to today."),
    ("", "Give a whole date, from 2000 up to today."),
  )

  tab = open_oak("2027-01-22")
  tab.type(field, "2027-01-19")
  abandon_as_of(tab, entered)
  expect reason(tab) == why and tab.attribute(field, "aria-invalid") == "true"
  expect tab.value(field) == entered and is_untouched(tab)
  expect exit_heading(tab) == "If you walk away today" and exit_shown(tab) == january_20
  tab.type(field, "2000-01-01")
  expect reason(tab) == "" and tab.attribute(field, "aria-invalid") == "false"
  tab.click("Abandon parcel")
  expect exit_heading(tab) == "Abandoned on Jan 1, 2000"
}

test "a half-typed date is refused, and can be finished" {
  tab = open_oak("2027-01-22")
  tab.press_in(field, "backspace")
  for _ in 0..2 { tab.click("Abandon parcel") }
  expect reason(tab) == "Give a whole date, from 2000 up to today." and is_untouched(tab)
  tab.focus(field)
  for key in ["0", "1", "1", "9"] { tab.press(key) }
  tab.click("Abandon parcel")
  expect exit_heading(tab) == "Abandoned on Jan 19, 2027"
}

test "Put it back, Restore and Undo reopen the parcel, with today in the field" {
  tab = open_oak("2027-01-22")
  abandon_as_of(tab, "2027-01-19")
  tab.click("Put it back")
  expect stored_board(tab) == phased_board() and tab.value(field) == "2027-01-22"
  tab.click("Abandon parcel")
  expect exit_heading(tab) == "Abandoned on Jan 22, 2027" and exit_shown(tab) == january_20
  tab.click("Restore")
  abandon_as_of(tab, "2027-01-19")
  expect exit_heading(tab) == "Abandoned on Jan 19, 2027" and exit_shown(tab) == january_19
  tab.click("Undo")
  expect stored_board(tab) == phased_board() and tab.value(field) == "2027-01-22"
}

test "left alone, the field means the day on which the button is pressed" {
  tab = open_before_midnight("2027-01-19", phased_board())
  show_parcel(tab, "Oak")
  (pause, shown) = each((45s, "2027-01-19"), (2m, "2027-01-20"))
  wait(pause)
  expect tab.value(field) == shown
  tab.click("Abandon parcel")
  expect exit_heading(tab) == "Abandoned on Jan 20, 2027" and exit_shown(tab) == january_20
}

test "a day that was entered stays after midnight, even if it was today" {
  tab = open_before_midnight("2027-01-19", phased_board())
  show_parcel(tab, "Oak")
  for entered in ["2027-01-18", "2027-01-19"] { tab.type(field, entered) }
  wait(each(45s, 2m))
  tab.click("Abandon parcel")
  expect exit_heading(tab) == "Abandoned on Jan 19, 2027" and exit_shown(tab) == january_19
}

test "an earlier day keeps the phase that was finished by then" {
  tab = open_oak("2028-02-08")
  expect lost_shown(tab) == "$3,716,000"
  abandon_as_of(tab, "2027-12-20")
  expect lost_shown(tab) == "$3,316,000"
  expect exit_shown(tab).kept == "Of this, $2,140,444 went into the 40 lots you keep."
  expect available_in(tab, "Feb 2028") == 15
  expect read_all(tab, ".impact li") == ["Alder loses 50 sales, May 2028 to Feb 2029"]
}

fn finished_since(phase: Int, earliest: Str) -> Text {
  "Phase {phase} has been finished since then, and its lots stay in the town. Give {earliest} or later."
}

test "a day that would take a finished phase's lots is refused, and the day offered is taken" {
  (today, too_early, phase, earliest, lots) = each(
    ("2028-02-08", "2027-08-31", 1, "2027-09-01", 15),
    ("2028-04-01", "2027-01-19", 2, "2028-04-01", 35),
  )

  tab = open_oak(today)
  abandon_as_of(tab, too_early)
  expect reason(tab) == finished_since(phase, day_text(day(earliest))) and is_untouched(tab)
  abandon_as_of(tab, earliest)
  expect stored_board(tab).parcels[0].abandoned_on == day(earliest)
  expect available_in(tab, month_text(month_of(day(today)))) == lots
}

test "a phase that's finished at midnight isn't given up by a day that was entered before" {
  tab = open_before_midnight("2027-08-31", phased_board())
  show_parcel(tab, "Oak")
  tab.type(field, "2027-08-20")
  wait(45s)
  expect reason(tab) == ""
  tab.click("Abandon parcel")
  expect reason(tab) == finished_since(1, "Sep 1, 2027") and is_untouched(tab)
}

test "a parcel whose last phase is finished at midnight isn't abandoned by a day that was entered before" {
  tab = open_before_midnight("2028-10-31", phased_board())
  show_parcel(tab, "Oak")
  tab.type(field, "2028-10-20")
  wait(45s)
  tab.click("Abandon parcel")
  expect tab.has_text(css(".details"), "ready since Nov 2028") and is_untouched(tab)
}

test "the day is judged by a correction that this tab hasn't heard of" {
  tab = open_oak("2027-08-10")
  tab.type(field, "2027-07-20")
  var oak = phased_oak()
  oak.schedule.start = month("2026-05")
  another_tab_saves(tab, phased_board(oak: oak), is_heard: false)
  tab.click("Abandon parcel")
  expect reason(tab) == finished_since(1, "Aug 1, 2027") and stored_board(tab).parcels == [oak]
}

test "each tab has its own day, and the first to abandon the parcel sets it" {
  (first, second) = (open_oak("2027-01-22"), open_tab("/"))
  first.type(field, "2027-01-20")
  show_parcel(second, "Oak")
  expect second.value(field) == "2027-01-22"
  abandon_as_of(second, "2027-01-19")
  expect exit_heading(first) == "Abandoned on Jan 19, 2027" and exit_shown(first) == january_19
  second.click("Restore")
  expect first.value(field) == "2027-01-22"
}

test "if a restored parcel's old day is now refused, Put it back still brings it back" {
  var tab = open_oak("2027-01-22")
  abandon_as_of(tab, "2027-01-19")
  tab = come_back_on(tab, "2027-10-08")
  show_parcel(tab, "Oak")
  tab.click("Restore")
  abandon_as_of(tab, "2027-01-18")
  expect reason(tab) == finished_since(1, "Sep 1, 2027")
  tab.click("Put it back")
  expect exit_heading(tab) == "Abandoned on Jan 19, 2027" and exit_shown(tab) == january_19
}

test "keys in the field leave the board alone" {
  tab = open_oak("2027-01-22")
  tab.click("Lengthen Permits")
  before = stored_board(tab)
  for key in ["right", "down", "left", "enter", "ctrl+z"] { tab.press_in(field, key) }
  expect tab.value(field) == "2027-01-21" and stored_board(tab) == before
}

test "the field and its longest reason fit on a phone" {
  tab = open_oak("2028-02-08")
  width = each(320, 390)
  tab.resize(width, 800)
  tab.type(field, "2027-08-31")
  boxes = tab.bounding_boxes(css(".walked-away > *")) + [tab.bounding_box("Abandon parcel")]
  expect boxes.size == 4 and boxes.all(box => boxes.count(it => it.overlaps(box)) == 1)
  expect boxes.all(box => 0.0 <= box.x and box.x + box.width <= F64(width))
  expect not tab.overflows_horizontally(css(".details"))
}
