import test_tabs { css }
import ../rules/examples { two_towns }
import ../visits { hold, open_board, percent, read_all, ready, stored_board }

with test_tabs

test "a drag opens a gap as it goes, leaves the contract's marks alone, and is saved at the drop" {
  tab = open_board()
  marks = tab.bounding_boxes(css(".deposit-mark, .close-by"))
  hold(tab, "#parcel-1 .stage-permits", 3)
  expect read_all(tab, "[aria-label=Alder] .badge") == ["Runs out Dec 2027"]
  expect tab.is_visible("Closes 2 months late") and tab.is_disabled("Undo")
  tab.pointer_up()
  tab.reload()
  expect ready(tab, "Orchard") == "Mar 2028"
  expect tab.bounding_boxes(css(".deposit-mark, .close-by")) == marks
}

test "dragging the end of a stage changes only that stage" {
  tab = open_board()
  hold(tab, "#parcel-2 .stage-permits .handle", 4)
  expect percent(tab, "#parcel-2 .stage-permits", "width") == "50.0"
  tab.pointer_up()
  expect percent(tab, "#parcel-2 .bar", "left") == "15.4"
  expect percent(tab, "#parcel-2 .stage-permits", "width") == "50.0"
}

test "Escape or Undo in the middle of a drag takes it back" {
  tab = open_board()
  hold(tab, "#parcel-1 .stage-permits", 3)
  tab.press(each("escape", "ctrl+z"))
  tab.pointer_up()
  expect ready(tab, "Orchard") == "Dec 2027" and tab.is_disabled("Undo")
}

test "a touch that the browser takes over changes nothing" {
  tab = open_board(has_touch: true)
  tab.finger_down(css("#parcel-1 .stage-permits"), 30.0, 10.0)
  tab.finger_move(css("#parcel-1 .stage-permits"), 200.0, 10.0)
  expect ready(tab, "Orchard") != "Dec 2027"
  tab.cancel_touch()
  expect ready(tab, "Orchard") == "Dec 2027"
}

test "a tap opens a parcel, and doesn't press the button that rises under the finger" {
  tab = open_board(has_touch: true)
  tab.resize(390, 700)
  tab.finger_down(css("#parcel-2 .bar"), 85.0, 10.0)
  tab.finger_up()
  expect read_all(tab, ".details h2") == ["Meadow"]
  expect stored_board(tab) == two_towns()
}
