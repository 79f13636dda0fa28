// A town's form, when the projection offers more lots than anyone may type.
import clock { FakeClock }
import test_tabs { BrowserTab, css }
import ./rules/examples { month }
import ./rules/supply { Stock, Town }
import ./testing/figures { read_all }
import ./testing/old_saves { one_phase_board }
import ./testing/visits { open_on, stored_board }

with Clock = FakeClock(), test_tabs

// Alder sells nothing, and Oak's 60 lots have arrived since its count.
fn edit_alder_with(stock: Stock) -> BrowserTab {
  var board = one_phase_board(), oak = copy board.parcels[0]
  oak.schedule.start = month("2025-10")
  board.put_parcel(oak)
  board.put_town(Town { id: 1, name: "Alder", pace: 0, stock, counted: month("2026-11") })
  tab = open_on("2027-01-08", board)
  tab.click("Edit Alder")
  tab
}

test "a town that's offered over a billion lots can be renamed, but not given more" {
  tab = edit_alder_with(1_000_000_000)
  expect tab.value("Finished lots") == "1000000060"
  tab.type("Name", "Alder Creek")
  tab.click("Save")
  alder = stored_board(tab).towns[0]
  expect (alder.name, alder.stock, alder.counted)
    == ("Alder Creek", 1_000_000_000, month("2026-11"))
  tab.click("Edit Alder Creek")
  tab.type("Finished lots", "1000000061")
  tab.click("Save")
  expect tab.has_text(css("dialog"), "Give a whole number of lots.")
  expect stored_board(tab).towns == [alder]
}

test "the form takes the number that it offered, and any other from 0 to a billion" {
  stock = each(0, 999_999_940, 999_999_941, 1_000_000_000)
  offered = stock + 60
  typed = each(offered - 1, offered, offered + 1, -1, 0, 1_000_000_000, 1_000_000_001)
  tab = edit_alder_with(stock)
  tab.type("Name", "Alder Creek")
  tab.type("Finished lots", "{typed}")
  tab.click("Save")
  is_taken = typed == offered or 0 <= typed <= 1_000_000_000
  alder = stored_board(tab).towns[0]
  expect (alder.name == "Alder Creek") == is_taken
  expect read_all(tab, ".field-error")
    == if is_taken { [] } else { ["Give a whole number of lots."] }

  is_count = is_taken and typed != offered
  expect (alder.stock, alder.counted)
    == if is_count { (typed, month("2027-01")) } else { (stock, month("2026-11")) }
}

test "text that isn't a whole number is refused" {
  (text, message) = each(
    ("", "This is required."),
    ("many", "Enter a whole number."),
    ("1.5", "Enter a whole number."),
  )

  tab = edit_alder_with(20)
  tab.type("Finished lots", text)
  tab.click("Save")
  expect read_all(tab, ".field-error") == [message]
}
