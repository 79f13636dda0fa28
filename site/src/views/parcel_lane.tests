import clock as device_clock { FakeClock }
import test_tabs { BoundingBox, css }
import ../rules/examples { day, month, oak_in_eight, phased_board, phased_oak }
import ../testing/figures { percent, read_all, ready }
import ../testing/old_saves { one_phase_board }
import ../testing/visits { open_board, open_oak, open_on }

with Clock = FakeClock(), test_tabs

test "a parcel's stages and dates are drawn where they fall among the board's 39 months" {
  tab = open_board()
  expect read_all(tab, ".parcel small") == ["40 lots · Investigation", "150 lots · Not started"]
  expect percent(tab, "#parcel-2 .bar", "left") == "15.4"
  expect percent(tab, "#parcel-2 .bar", "width") == "30.8"
  expect percent(tab, "#parcel-2 .stage-permits", "width") == "33.3"
  expect percent(tab, "#parcel-2 .deposit-mark", "left") == "36.7"
  expect percent(tab, "#parcel-2 .close-by", "left") == "41.0"
  expect read_all(tab, "#parcel-2 .deposit-mark") == ["$75k"]
  expect read_all(tab, ".parcel .diamond.hard").size == 1
}

test "the browser's shortcut for Back doesn't move the parcel that has the focus" {
  tab = open_board()
  tab.press_in("Move Meadow", "alt+left")
  expect ready(tab, "Meadow") == "Jun 2028"
}

test "only a plain arrow moves a parcel" {
  tab = open_board()
  for modifier in ["alt", "ctrl", "meta", "shift"] {
    for arrow in ["left", "right"] {
      tab.press_in("Move Meadow", "{modifier}+{arrow}")
      expect ready(tab, "Meadow") == "Jun 2028"
    }
  }

  tab.press_in("Move Meadow", "right")
  expect ready(tab, "Meadow") == "Jul 2028"
}

test "each phase is drawn with its lots, and each wait as a line" {
  tab = open_board(board: phased_board())
  expect read_all(tab, ".lots-ready") == ["40 lots", "30 lots", "20 lots"]

  // Oak's bar has 29 months. Phase 2 is ready after 22 of them, and waits for 3.
  expect percent(tab, ".lots-ready:nth-child(11)", "left") == "75.9"
  expect percent(tab, ".bar .stage-wait:nth-child(6)", "width") == "10.3"
  expect tab.attribute(css(".bar .stage-wait:nth-child(6)"), "data-tip")
    == "Wait for phase 2: 3 months from Sep 2027, with nothing to pay"
  expect tab.attribute(css(".bar .stage-site_work:nth-child(7)"), "data-tip")
    == "Phase 2: 4 months from Dec 2027, $800,000"
}

test "eight short phases hide none of one another's lots, even on a phone" {
  tab = open_board(board: phased_board(oak: oak_in_eight(12_500)))
  tab.click("8 years")
  tab.resize(each(390, 1440), 1000)
  lane = tab.bounding_box(css("#parcel-1"))
  parts = tab.bounding_boxes(css(".lots-ready, .bar .stage-site_work"))
  flags = tab.bounding_boxes(css(".lots-ready"))
  expect flags.size == 8 and not tab.overflows_horizontally(css("html"))
  for flag in flags {
    middle = BoundingBox { ..flag, x: flag.x + 1.0, width: flag.width - 2.0 }
    expect parts.count(it => it.overlaps(middle)) == 1
    expect flag.y + flag.height <= lane.y + lane.height
  }
}

test "a phase that ended before the board begins takes no row" {
  var oak = phased_oak()
  oak.schedule.start = month("2025-06")
  tab = open_board(board: phased_board(oak: oak))
  expect read_all(tab, ".lots-ready") == ["30 lots", "20 lots"]
  expect tab.bounding_box(css("#parcel-1")).height == 75.0
}

test "an abandoned parcel's finished phases aren't grayed" {
  var oak = phased_oak()
  oak.schedule.start = month("2025-10")
  oak.abandon(day("2027-03-01"), day("2027-03-01"))
  expect read_all(open_board(board: phased_board(oak: oak)), ".lots-ready.supplied") == ["40 lots"]
}

test "the status names the phase from site work on" {
  (today, status) = each(
    ("2027-02-28", "Purchase"),
    ("2027-08-31", "Phase 1 of 3"),
    ("2027-09-01", "Waiting for phase 2"),
    ("2027-12-31", "Phase 2 of 3"),
    ("2028-04-01", "Waiting for phase 3"),
    ("2028-11-01", "Finished"),
  )

  expect read_all(open_oak(today), ".parcel small, .summary")
    == ["90 lots · {status}", "90 lots for $2,000,000 · {status}"]
}

test "the status of a parcel's only phase is still site work" {
  expect read_all(open_on("2027-08-31", one_phase_board()), ".parcel small")
    == ["60 lots · Site work"]
}
