import clock as device_clock { FakeClock }
import test_tabs { BrowserTab, css, open_tab, wait }
import ../rules/board { Board }
import ../rules/examples { month, phased_board, two_towns }
import ../rules/supply { Stock, Town }
import ../testing/figures { available_in, gaps_shown, overview, read_all }
import ../testing/old_saves { november_board, one_phase_board, read_board }
import ../testing/steps { change_parcel, delete_town, show_parcel, type_all }
import ../testing/visits { come_back_on, open_board, open_on, stored_board }

with Clock = FakeClock(), test_tabs

test "a new town is refused until its fields fit, and is then projected" {
  tab = open_board()
  tab.click("Add town")
  tab.type("Name", " ")
  tab.type("Finished lots", "20")
  tab.type("Homes sold a month", "-4")
  tab.click("Save")
  expect tab.is_visible("Give a short name.")
  expect tab.is_visible("Give a whole number of homes, up to 10,000.")
  tab.type("Name", "Cedar")
  tab.type("Homes sold a month", "4")
  tab.click("Save")
  expect read_all(tab, "[aria-label=Cedar] .badge") == ["Runs out Aug 2027"]
}

test "a new pace applies from this month, and not from an old count" {
  var board = two_towns()
  board.put_town(Town { id: 2, name: "Birch", pace: 2, stock: 11, counted: month("2027-01") })
  tab = open_board(board: board)
  tab.click("Edit Birch")
  expect tab.value("Finished lots") == "7"
  tab.type("Homes sold a month", "1")
  tab.click("Save")
  expect read_all(tab, "[aria-label=Birch] .badge") == ["Runs out Oct 2027"]
}

test "a deleted town comes back with its parcels at Undo" {
  tab = open_board()
  delete_town(tab, "Alder")
  expect read_all(tab, ".town h2, .parcel .name") == ["Birch"]
  tab.click("Undo")
  expect read_all(tab, ".town h2, .parcel .name") == ["Alder", "Orchard", "Meadow", "Birch"]
}

// These are for the tests of what saving a town does to its count, as the months pass and its
// parcels change. Most start from november_board.
fn save_alder(tab: BrowserTab, changes: [(Str, Str)] = []) {
  tab.click("Edit Alder")
  type_all(tab, changes)
  tab.click("Save")
}

fn set_pace(tab: BrowserTab, pace: Int) { save_alder(tab, [("Homes sold a month", "{pace}")]) }

fn set_site_work(tab: BrowserTab, months: Int) {
  change_parcel(tab, "Oak", [("Site work months", "{months}")])
}

table Figure | column: Int {
  new_lots   | 3
  available  | 4
  sold       | 5
}

fn by_month(tab: BrowserTab, figure: Figure) -> List<Int> {
  tab.click("By month")
  cells = read_all(tab, "tbody tr > :nth-child({figure.column})")
  tab.click("Timeline")
  cells.map(cell => cell.to_int() else panic("that isn't a number"))
}

fn available(tab: BrowserTab) -> List<Int> { by_month(tab, :available)[..5] }

test "a late parcel's lots are sold once, though its town was renamed" {
  tab = open_on("2027-01-08", read_board(november_board))
  save_alder(tab, [("Name", "Alder Creek")])
  set_site_work(tab, 10)
  expect read_all(tab, ".town h2") == ["Alder Creek"]
  expect available(tab) == [10, 5, 0, 0, 60] and overview(tab).runs_out == "Mar 2027"
  expect by_month(tab, :sold).sum() == 70
}

test "a new pace and a late parcel give the same projection in either order" {
  is_pace_first = each(true, false)
  tab = open_on("2027-01-08", read_board(november_board))
  if is_pace_first { set_pace(tab, 4) }
  set_site_work(tab, 10)
  if not is_pace_first { set_pace(tab, 4) }
  expect read_all(tab, ".town-facts") == ["10 lots · sells 4 a month"]
  expect available(tab) == [10, 6, 2, 0, 60] and overview(tab).runs_out == "Mar 2027"
}

test "each month keeps the pace that it had, after a reload and in a file" {
  var tab = open_on("2026-12-10", read_board(november_board))
  set_pace(tab, 3)
  tab = come_back_on(tab, "2027-01-08")
  set_pace(tab, 4)
  tab = come_back_on(tab, "2027-02-08")
  set_site_work(tab, 10)
  expect available(tab) == [8, 4, 0, 60, 56] and overview(tab).runs_out == "Apr 2027"
  tab.reload()
  expect available(tab) == [8, 4, 0, 60, 56] and overview(tab).runs_out == "Apr 2027"

  tab.click("More")
  tab.click("Save to a file")
  other = open_elsewhere(tab.downloads()[0].body)
  expect available(other) == [8, 4, 0, 60, 56] and overview(other).runs_out == "Apr 2027"
}

// Opens a file in a browser that has no board.
fn open_elsewhere(file: [u8]) -> BrowserTab {
  tab = open_tab("/", browser: "other")
  tab.add_file("board.json", "application/json", file)
  tab.type(css("input[type=file]"), "board.json")
  tab
}

test "an early parcel's lots arrive, though its town was saved" {
  tab = open_on("2027-01-08", read_board(november_board))
  set_site_work(tab, 10)
  save_alder(tab)
  set_site_work(tab, 5)
  expect available(tab) == [70, 65, 60, 55, 50] and overview(tab).runs_out == "Mar 2028"
}

test "a restored parcel's lots arrive, though its town was saved" {
  var tab = open_on("2026-12-10", read_board(november_board))
  show_parcel(tab, "Oak")
  tab.click("Abandon parcel")
  tab = come_back_on(tab, "2027-01-08")
  save_alder(tab)
  show_parcel(tab, "Oak")
  tab.click("Restore")
  expect available(tab) == [70, 65, 60, 55, 50]
}

test "a different number is this month's count, and stands" {
  tab = open_on("2027-01-08", read_board(november_board))
  tab.click("Edit Alder")
  expect tab.value("Finished lots") == "70"
  tab.type("Finished lots", "8")
  tab.click("Save")
  expect available(tab) == [8, 3, 0, 0, 0]
  set_site_work(tab, 10)
  expect available(tab) == [8, 3, 0, 0, 60] and overview(tab).runs_out == "Feb 2027"
}

test "a board that the first version saved has the same figures, from the browser or a file" {
  in_browser = open_on("2027-01-08", Board())
  in_browser.store(:local, "board", november_board)
  for tab in [in_browser, open_elsewhere(november_board)] {
    expect available(tab) == [70, 65, 60, 55, 50]
    expect by_month(tab, :new_lots)[..5] == [60, 0, 0, 0, 0]
  }
}

test "an open form's own number isn't a count, though another tab changes the projection" {
  is_retyped = each(false, true)
  (tab, other) = (open_on("2027-01-08", read_board(november_board)), open_tab("/"))
  tab.click("Edit Alder")
  if is_retyped {
    tab.type("Finished lots", "7")
    tab.type("Finished lots", "70")
  }

  set_site_work(other, 10)
  expect tab.value("Finished lots") == if is_retyped { "70" } else { "10" }
  tab.click("Save")
  expect available(tab) == [10, 5, 0, 0, 60]
  set_site_work(tab, 6)
  expect available(tab) == [70, 65, 60, 55, 50]
}

test "a typed number is a count, though another tab makes the projection agree with it" {
  (tab, other) = (open_on("2027-01-08", read_board(november_board)), open_tab("/"))
  tab.click("Edit Alder")
  tab.type("Finished lots", "10")
  set_site_work(other, 10)
  tab.click("Save")
  set_site_work(tab, 6)
  expect available(tab) == [10, 5, 0, 0, 0]
}

test "a form that's left open into the next month makes no count" {
  tab = open_on("2027-01-31", read_board(november_board))
  tab.click("Edit Alder")
  tab.type("Finished lots", "70")
  tab.type("Homes sold a month", "2")
  wait(13h)
  tab.click("Save")
  set_site_work(tab, 10)
  expect available(tab) == [5, 3, 1, 60, 58]
}

test "a count includes the phases that are ready, and the others still arrive" {
  tab = open_on("2027-10-08", phased_board())
  tab.click("Edit Alder")
  expect tab.value("Finished lots") == "35"
  tab.type("Finished lots", "28")
  tab.click("Save")
  expect available_in(tab, "Oct 2027") == 28 and read_all(tab, ".arrival") == ["+30", "+20"]
  expect gaps_shown(tab) == [
    "2 from Mar 2028 to Mar 2028",
    "5 from Oct 2028 to Oct 2028",
    "95 from Mar 2029 to Sep 2030",
  ]
}

test "counting again mends a count that's in the future" {
  var board = two_towns()
  board.put_town(Town { id: 2, name: "Birch", pace: 2, stock: 11, counted: month("2037-03") })
  tab = open_board(board: board)
  tab.click("Edit Birch")
  tab.type("Finished lots", "10")
  tab.click("Save")
  expect read_all(tab, "[aria-label=Birch] .badge") == ["Runs out Aug 2027"]
  expect not tab.is_visible(css(".alert"))
}

// Alder sells nothing, and Oak's 60 lots have arrived since its count.
fn edit_alder_with(stock: Stock) -> BrowserTab {
  var board = one_phase_board(), oak = copy board.parcels[0]
  oak.schedule.start = month("2025-10")
  board.put_parcel(oak)
  board.put_town(Town { id: 1, name: "Alder", pace: 0, stock, counted: month("2026-11") })
  tab = open_on("2027-01-08", board)
  tab.click("Edit Alder")
  tab
}

test "a town that's offered over a billion lots can be renamed, but not given more" {
  tab = edit_alder_with(1_000_000_000)
  expect tab.value("Finished lots") == "1000000060"
  tab.type("Name", "Alder Creek")
  tab.click("Save")
  alder = stored_board(tab).towns[0]
  expect (alder.name, alder.stock, alder.counted)
    == ("Alder Creek", 1_000_000_000, month("2026-11"))
  tab.click("Edit Alder Creek")
  tab.type("Finished lots", "1000000061")
  tab.click("Save")
  expect tab.has_text(css("dialog"), "Give a whole number of lots.")
  expect stored_board(tab).towns == [alder]
}

test "the form takes the number that it offered, and any other from 0 to a billion" {
  stock = each(0, 999_999_940, 999_999_941, 1_000_000_000)
  offered = stock + 60
  typed = each(offered - 1, offered, offered + 1, -1, 0, 1_000_000_000, 1_000_000_001)
  tab = edit_alder_with(stock)
  tab.type("Name", "Alder Creek")
  tab.type("Finished lots", "{typed}")
  tab.click("Save")
  is_taken = typed == offered or 0 <= typed <= 1_000_000_000
  alder = stored_board(tab).towns[0]
  expect (alder.name == "Alder Creek") == is_taken
  expect read_all(tab, ".field-error")
    == if is_taken { [] } else { ["Give a whole number of lots."] }

  is_count = is_taken and typed != offered
  expect (alder.stock, alder.counted)
    == if is_count { (typed, month("2027-01")) } else { (stock, month("2026-11")) }
}

test "a count that isn't a whole number is refused" {
  (text, message) = each(
    ("", "This is required."),
    ("many", "Enter a whole number."),
    ("1.5", "Enter a whole number."),
  )

  tab = edit_alder_with(20)
  tab.type("Finished lots", text)
  tab.click("Save")
  expect read_all(tab, ".field-error") == [message]
}
