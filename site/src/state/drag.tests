import test_tabs { BoundingBox, css, wait }
import ../rules/examples { two_towns }
import ../testing/figures { percent, read_all, ready }
import ../testing/steps { hold }
import ../testing/visits { open_board, stored_board }

with test_tabs

test "a drag opens a gap as it goes, leaves the contract's marks alone, and is saved at the drop" {
  tab = open_board()
  marks = tab.bounding_boxes(css(".deposit-mark, .close-by"))
  hold(tab, "#parcel-1 .stage-permits", 3)
  expect read_all(tab, "[aria-label=Alder] .badge") == ["Runs out Dec 2027"]
  expect tab.is_visible("Closes 2 months late") and tab.is_disabled("Undo")
  tab.pointer_up()
  tab.reload()
  expect ready(tab, "Orchard") == "Mar 2028"
  expect tab.bounding_boxes(css(".deposit-mark, .close-by")) == marks
}

test "dragging the end of a stage changes only that stage" {
  tab = open_board()
  hold(tab, "#parcel-2 .stage-permits .handle", 4)
  expect percent(tab, "#parcel-2 .stage-permits", "width") == "50.0"
  tab.pointer_up()
  expect percent(tab, "#parcel-2 .bar", "left") == "15.4"
  expect percent(tab, "#parcel-2 .stage-permits", "width") == "50.0"
}

test "Escape or Undo in the middle of a drag takes it back" {
  tab = open_board()
  hold(tab, "#parcel-1 .stage-permits", 3)
  tab.press(each("escape", "ctrl+z"))
  tab.pointer_up()
  expect ready(tab, "Orchard") == "Dec 2027" and tab.is_disabled("Undo")
}

test "a touch that the browser takes over changes nothing" {
  tab = open_board(has_touch: true)
  tab.finger_down(css("#parcel-1 .stage-permits"), 30.0, 10.0)
  tab.finger_move(css("#parcel-1 .stage-permits"), 200.0, 10.0)
  expect ready(tab, "Orchard") != "Dec 2027"
  tab.cancel_touch()
  expect ready(tab, "Orchard") == "Dec 2027"
}

test "a tap opens a parcel, and doesn't press the button that rises under the finger" {
  tab = open_board(has_touch: true)
  tab.resize(390, 700)
  tab.finger_down(css("#parcel-2 .bar"), 85.0, 10.0)
  tab.finger_up()
  expect read_all(tab, ".details h2") == ["Meadow"]
  expect stored_board(tab) == two_towns()
}

type Press = tap | double_tap | double_click

// On a narrow screen the details rise over the board, so the window's height decides which of
// their buttons comes to be under the pointer.
test "opening a parcel changes nothing, wherever and however it's pressed" {
  set_time_limit(120s)
  press = each(Press.tap, Press.double_tap, Press.double_click)
  tab = open_board(has_touch: true)
  var buttons_met = 0
  for height in [700, 1100] {
    tab.resize(390, height)
    for (part, x) in [(".name", 30.0), (".bar", 5.0), (".bar", 45.0), (".bar", 85.0)] {
      target = css("#parcel-2 {part}")
      box = tab.bounding_box(target)
      if press == :double_click {
        tab.point_at(target, x, 10.0)
        tab.double_click(target)
      } else {
        for _ in 0..(if press == :tap { 1 } else { 2 }) {
          tab.finger_down(css("body"), box.x + x, box.y + 10.0)
          tab.finger_up()
        }
      }

      expect read_all(tab, ".details h2") == ["Meadow"] and not tab.is_visible(css("dialog"))
      expect stored_board(tab) == two_towns()
      point = BoundingBox { x: box.x + x, y: box.y + 10.0, width: 1.0, height: 1.0 }
      buttons_met += tab.bounding_boxes(css(".details button:enabled"))
        .count(it => it.overlaps(point))
      wait(1s)
      tab.press("escape")
    }
  }

  // If the layout changes, choose points that are still under a button.
  expect buttons_met >= 2
}

test "a drag doesn't open its parcel, even if it's taken back, but the next click does" {
  tab = open_board()
  hold(tab, "#parcel-1 .stage-permits", 3)
  if each(true, false) { tab.press("escape") }
  tab.pointer_up()
  expect read_all(tab, ".details h2") == ["Coming up"]
  tab.click("Move Orchard")
  expect read_all(tab, ".details h2") == ["Orchard"]
}
