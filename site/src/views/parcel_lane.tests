import test_tabs { css }
import ../visits { open_board, percent, read_all, ready }

with test_tabs

test "a parcel's stages and dates are drawn where they fall among the board's 39 months" {
  tab = open_board()
  expect read_all(tab, ".parcel small") == ["40 lots · Investigation", "150 lots · Not started"]
  expect percent(tab, "#parcel-2 .bar", "left") == "15.4"
  expect percent(tab, "#parcel-2 .bar", "width") == "30.8"
  expect percent(tab, "#parcel-2 .stage-permits", "width") == "33.3"
  expect percent(tab, "#parcel-2 .deposit-mark", "left") == "36.7"
  expect percent(tab, "#parcel-2 .close-by", "left") == "41.0"
  expect read_all(tab, "#parcel-2 .deposit-mark") == ["$75k"]
  expect read_all(tab, ".parcel .diamond.hard").size == 1
}

test "a contract's marks name their days" {
  tab = open_board()
  expect tab.attribute(css("#parcel-2 .deposit-mark"), "data-tip")
    == "$75,000 is nonrefundable from Feb 10, 2028"
  expect tab.attribute(css("#parcel-2 .close-by"), "data-tip") == "Must close by Mar 31, 2028"
}

test "the browser's shortcut for Back doesn't move the parcel that has the focus" {
  tab = open_board()
  tab.press_in("Move Meadow", "alt+left")
  expect ready(tab, "Meadow") == "Jun 2028"
}

test "only a plain arrow moves a parcel" {
  tab = open_board()
  for modifier in ["alt", "ctrl", "meta", "shift"] {
    for arrow in ["left", "right"] {
      tab.press_in("Move Meadow", "{modifier}+{arrow}")
      expect ready(tab, "Meadow") == "Jun 2028"
    }
  }

  tab.press_in("Move Meadow", "right")
  expect ready(tab, "Meadow") == "Jul 2028"
}
