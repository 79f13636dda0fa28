import clock as device_clock { FakeClock }
import test_tabs { css, open_tab }
import ./rules/calendar { month_of, month_text, year_month }
import ./rules/examples { day, month, oak_in_eight, orchard, phased_board, two_towns }
import ./rules/supply { Town }
import ./testing/figures { ExitShown, exit_heading, exit_shown, overview, percent, read_all, ready }
import ./testing/steps { edit_parcel, type_all }
import ./testing/visits { open_board, set_today }

with Clock = FakeClock(), test_tabs

test "a first visit shows a sample in which one town runs out" {
  expect read_all(open_tab("/"), ".town .badge")
    == ["Covered to Feb 2030", "Runs out May 2028", "Covered to Feb 2030"]
}

test "each town says what it has, and when it runs out" {
  tab = open_board()
  expect read_all(tab, ".town-facts") == ["56 lots · sells 6 a month", "11 lots · sells 2 a month"]
  expect read_all(tab, ".town .badge") == ["Covered to Feb 2030", "Runs out Aug 2027"]
}

test "a town's lots include those finished since its count, and it runs out at its first gap" {
  var board = two_towns()
  board.put_town(Town { id: 2, name: "Birch", pace: 2, stock: 11, counted: month("2027-01") })
  board.put_parcel(orchard("2026-02", lots: 3, id: 3, town_id: 2))
  board.put_parcel(orchard(lots: 10, id: 4, town_id: 2))
  tab = open_board(board: board)
  expect read_all(tab, "[aria-label=Birch] .town-facts") == ["10 lots · sells 2 a month"]
  expect read_all(tab, "[aria-label=Birch] .gap-label") == ["−8 sales", "−44 sales"]
  expect read_all(tab, "[aria-label=Birch] .badge") == ["Runs out Aug 2027"]
}

test "the chart draws the lots, their arrivals and the gaps" {
  tab = open_board()
  expect read_all(tab, ".arrival") == ["+40", "+150"]
  expect read_all(tab, ".gap-label") == ["−61 sales"]

  // December has 2 lots left and 40 new ones, and the peak in June is 156.
  december = "[aria-label=Alder] .month:nth-child(10)"
  expect tab.attribute(css(december), "data-tip") == "Dec 2027: 42 lots available, 6 sold"
  expect percent(tab, "{december} .stock", "height") == "26.9"

  // The board has 39 months, from December 2026.
  expect percent(tab, december, "left") == "30.8"
  expect percent(tab, ".gap-band", "left") == "20.5"
  expect percent(tab, ".gap-band", "width") == "79.5"
  expect percent(tab, "[aria-label=Birch] .month:nth-child(6) .short", "height") == "50.0"
}

test "lots that arrive in neighboring months are written clear of one another" {
  tab = open_board(board: phased_board(oak: oak_in_eight(12)))
  tab.resize(390, 800)
  tab.click(each("3 years", "5 years"))
  labels = tab.bounding_boxes(css(".arrival"))
  expect labels.size == 8 and labels.all(label => labels.count(it => it.overlaps(label)) == 1)
}

test "looking further ahead finds a later shortage" {
  tab = open_board()
  tab.click("5 years")

  // Alder's 246 lots last exactly 41 months.
  expect read_all(tab, ".town .badge") == ["Runs out Aug 2030", "Runs out Aug 2027"]
}

test "a saved board that can't be read is reported" {
  tab = open_tab("/")
  tab.store(:local, "board", "damaged")
  expect tab.has_text(css(".alert"), "can't be read") and tab.is_visible("Sample data")
}

test "a phone shows the board and the dates without scrolling the page sideways" {
  tab = open_board()
  tab.resize(390, 800)
  expect tab.is_visible("Coming up") and not tab.overflows_horizontally(css("html"))
  edit_parcel(tab, "Orchard")
  expect not tab.overflows_horizontally(css("dialog"))
}

test "random use doesn't break the page" {
  set_time_limit(120s)
  open_board(board: each(two_towns(), phased_board())).run_random_steps(100)
}

test "the ruler names its months, and marks today" {
  tab = open_board()
  expect read_all(tab, ".tick")[..5] == ["2027", "Apr", "Jul", "Oct", "2028"]
  expect percent(tab, ".tick:nth-child(5)", "left") == "33.3"
  expect percent(tab, ".today-line", "left") == "7.7"
}

test "a town that was counted on a device whose year was wrong isn't called covered" {
  var board = two_towns()
  board.put_town(Town { id: 2, name: "Birch", pace: 2, stock: 0, counted: month("2037-03") })
  expect read_all(open_board(board: board), "[aria-label=Birch] .badge") == ["Not projected"]
}

test "a town is called covered only if every month is projected, and any that aren't are named" {
  ahead = each(-1, 0, 1, 35, 36, 120)
  stock = each(0, 1000)
  var board = two_towns()
  board.put_town(Town { id: 2, name: "Birch", pace: 2, stock, counted: month("2027-03") + ahead })
  tab = open_board(board: board)
  is_whole = tab.count(css("[aria-label=Birch] .month")) == 36
  is_called_covered = read_all(tab, "[aria-label=Birch] .badge") == ["Covered to Feb 2030"]
  expect is_called_covered == (is_whole and stock > 0)
  expect read_all(tab, ".alert").any(it => it.starts_with("Birch isn't projected")) == not is_whole
}

test "README.md's example runs as shown, on any day" {
  set_time_limit(120s)
  today = day(each("2027-01-08", "2027-12-31", "2028-02-29", "2031-07-01"))
  now = month_of(today)
  set_today("{today}")
  tab = open_tab("/")
  tab.click("More")
  tab.click("Start an empty board")
  tab.click("Add your first town")
  type_all(tab, [("Name", "Alder"), ("Finished lots", "100"), ("Homes sold a month", "5")])
  tab.click("Save")
  expect read_all(tab, ".town .badge") == ["Runs out {month_text(now + 20)}"]

  tab.click("Add parcel")
  for _ in 0..2 { tab.click("Add a deposit") }
  type_all(tab, [
    ("Name", "Oak"),
    ("Offer starts", "{year_month(now - 1)}"),
    ("Offer cost", "2000"),
    ("Lots", "90"),
    ("Land price ($)", "2000000"),
    ("Must close by", "{today.year + 2}-12-31"),
    ("Deposit 1 ($)", "50000"),
    ("Deposit 1 due", "{today}"),
    ("Deposit 1 nonrefundable from", "{today}"),
    ("Deposit 2 ($)", "100000"),
    ("Deposit 2 due", "{today}"),
    ("Deposit 2 nonrefundable from", "{today.year + 1}-01-15"),
  ])
  tab.click("Save")
  expect ready(tab, "Oak") == month_text(now + 22) and read_all(tab, ".gap-label b") == ["−10"]
  expect read_all(tab, ".town .badge") == ["Runs out {month_text(now + 20)}"]

  marks = tab.bounding_boxes(css(".deposit-mark, .close-by"))
  tab.click("Move Oak")
  for _ in 0..3 { tab.press("right") }
  expect read_all(tab, ".impact h2") == ["Oak, 3 months later"]
  expect read_all(tab, ".impact li").map(it => Text(it.cut(',').0)) == ["Alder loses 15 sales"]
  expect read_all(tab, ".gap-label b") == ["−25"]
  expect marks.size == 3 and tab.bounding_boxes(css(".deposit-mark, .close-by")) == marks
  tab.click("Put it back")

  expect exit_heading(tab) == "If you walk away today"
  expect exit_shown(tab)
    == ExitShown { deposits: "$50,000", spent: "$2,000", lost: "$52,000", refunded: "$100,000" }
  tab.click("Abandon parcel")
  expect read_all(tab, ".impact li").map(it => Text(it.cut(',').0)) == ["Alder loses 70 sales"]
  expect overview(tab).lost == "$52k"
  tab.click("Undo")
  expect tab.is_visible("Abandon parcel") and overview(tab).lost == "$0"
}
