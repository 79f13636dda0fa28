import clock as device_clock { FakeClock }
import test_tabs { BoundingBox, css, open_tab, wait }
import ../rules/examples { two_towns }
import ../testing/figures { card_rows, lost_shown, percent, read_all, ready, ready_months }
import ../testing/steps { drag_by, edit_parcel, hold }
import ../testing/visits { open_board, open_oak, stored_board, stored_site_work }

with Clock = FakeClock(), test_tabs

test "a drag opens a gap as it goes, leaves the contract's marks alone, and is saved at the drop" {
  tab = open_board()
  marks = tab.bounding_boxes(css(".deposit-mark, .close-by"))
  hold(tab, "#parcel-1 .stage-permits", 3)
  expect read_all(tab, "[aria-label=Alder] .badge") == ["Runs out Dec 2027"]
  expect tab.is_visible("Closes 2 months late") and tab.is_disabled("Undo")
  tab.pointer_up()
  tab.reload()
  expect ready(tab, "Orchard") == "Mar 2028"
  expect tab.bounding_boxes(css(".deposit-mark, .close-by")) == marks
}

test "dragging the end of a stage changes only that stage" {
  tab = open_board()
  hold(tab, "#parcel-2 .stage-permits .handle", 4)
  expect percent(tab, "#parcel-2 .stage-permits", "width") == "50.0"
  tab.pointer_up()
  expect percent(tab, "#parcel-2 .bar", "left") == "15.4"
  expect percent(tab, "#parcel-2 .stage-permits", "width") == "50.0"
}

test "Escape or Undo in the middle of a drag takes it back" {
  tab = open_board()
  hold(tab, "#parcel-1 .stage-permits", 3)
  tab.press(each("escape", "ctrl+z"))
  tab.pointer_up()
  expect ready(tab, "Orchard") == "Dec 2027" and tab.is_disabled("Undo")
}

test "a touch that the browser takes over changes nothing" {
  tab = open_board(has_touch: true)
  tab.finger_down(css("#parcel-1 .stage-permits"), 30.0, 10.0)
  tab.finger_move(css("#parcel-1 .stage-permits"), 200.0, 10.0)
  expect ready(tab, "Orchard") != "Dec 2027"
  tab.cancel_touch()
  expect ready(tab, "Orchard") == "Dec 2027"
}

test "a tap opens a parcel, and doesn't press the button that rises under the finger" {
  tab = open_board(has_touch: true)
  tab.resize(390, 700)
  tab.finger_down(css("#parcel-2 .bar"), 85.0, 10.0)
  tab.finger_up()
  expect read_all(tab, ".details h2") == ["Meadow"]
  expect stored_board(tab) == two_towns()
}

type Press = tap | double_tap | double_click

// On a narrow screen the details rise over the board, so the window's height decides which of
// their buttons comes to be under the pointer.
test "opening a parcel changes nothing, wherever and however it's pressed" {
  set_time_limit(120s)
  press = each(Press.tap, Press.double_tap, Press.double_click)
  tab = open_board(has_touch: true)
  var buttons_met = 0
  for height in [700, 1100] {
    tab.resize(390, height)
    for (part, x) in [(".name", 30.0), (".bar", 5.0), (".bar", 45.0), (".bar", 85.0)] {
      target = css("#parcel-2 {part}")
      box = tab.bounding_box(target)
      if press == :double_click {
        tab.point_at(target, x, 10.0)
        tab.double_click(target)
      } else {
        for _ in 0..(if press == :tap { 1 } else { 2 }) {
          tab.finger_down(css("body"), box.x + x, box.y + 10.0)
          tab.finger_up()
        }
      }

      expect read_all(tab, ".details h2") == ["Meadow"] and not tab.is_visible(css("dialog"))
      expect stored_board(tab) == two_towns()
      point = BoundingBox { x: box.x + x, y: box.y + 10.0, width: 1.0, height: 1.0 }
      buttons_met += tab.bounding_boxes(css(".details button:enabled"))
        .count(it => it.overlaps(point))
      wait(1s)
      tab.press("escape")
    }
  }

  // If the layout changes, choose points that are still under a button.
  expect buttons_met >= 2
}

test "a drag doesn't open its parcel, even if it's taken back, but the next click does" {
  tab = open_board()
  hold(tab, "#parcel-1 .stage-permits", 3)
  if each(true, false) { tab.press("escape") }
  tab.pointer_up()
  expect read_all(tab, ".details h2") == ["Coming up"]
  tab.click("Move Orchard")
  expect read_all(tab, ".details h2") == ["Orchard"]
}

test "once a phase is finished, a drag changes the next one's wait" {
  tab = open_oak("2027-10-08")
  drag_by(tab, "#parcel-1 .bar", 2)
  expect stored_site_work(tab) == [6, 5, 4, 2, 5]
    and ready_months(tab) == ["Sep 2027", "Jun 2028", "Jan 2029"]
  expect read_all(tab, ".impact li") == [
    "Alder loses 5 sales, May 2028",
    "Alder loses 5 sales, Dec 2028",
    "Alder gains 10 sales, Mar to Apr 2029",
  ]
  expect card_rows(tab) == [
    "Lots ready, phase 2: Apr 2028 → Jun 2028",
    "Lots ready, phase 3: Nov 2028 → Jan 2029",
    "Committed so far: $3.32M",
    "To pay in 12 months: $1.20M → $1.00M",
  ]
  expect lost_shown(tab) == "$3,316,000"
  drag_by(tab, "#parcel-1 .bar", -6)
  expect stored_site_work(tab) == [6, 1, 4, 2, 5]
    and read_all(tab, ".parcel small") == ["90 lots · Phase 2 of 3"]
  drag_by(tab, "#parcel-1 .bar", 1)
  expect stored_site_work(tab) == [6, 2, 4, 2, 5]
}

test "the end of a phase or of a wait can be dragged, and the later phases follow" {
  (position, months, expected) = each(
    (5, 2, [8, 3, 4, 2, 5]),
    (6, 2, [6, 5, 4, 2, 5]),
    (6, -5, [6, 0, 4, 2, 5]),
    (7, -1, [6, 3, 3, 2, 5]),
    (8, 1, [6, 3, 4, 3, 5]),
    (9, 3, [6, 3, 4, 2, 8]),
  )

  tab = open_oak("2027-01-08")
  drag_by(tab, "#parcel-1 .stage:nth-child({position}) .handle", months)
  expect stored_site_work(tab) == expected
}

test "a phase that another tab removes in the middle of its drag is let go" {
  (tab, other) = (open_oak("2027-01-08"), open_tab("/"))
  hold(tab, "#parcel-1 .stage:nth-child(9) .handle", 2)
  edit_parcel(other, "Oak")
  other.click("Remove phase 3")
  other.click("Save")
  tab.pointer_up()
  expect stored_site_work(tab) == [6, 3, 4] and ready_months(tab) == ["Sep 2027", "Apr 2028"]
}
