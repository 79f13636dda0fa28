import test_tabs
import ../testing/figures { read_all }
import ../testing/steps { edit_parcel }
import ../testing/visits { open_board, stored_board }

with test_tabs

test "every money field takes a leading dollar sign" {
  text = each("$800,000", "$800000", " $ 800,000 ", "800,000")
  tab = open_board()
  edit_parcel(tab, "Meadow")
  for field in ["Permits cost", "Site work cost", "Land price ($)", "Deposit 1 ($)"] {
    tab.type(field, text)
    expect tab.value(field) == text
  }

  tab.click("Save")
  meadow = stored_board(tab).parcels[1]
  expect (meadow.contract.price, meadow.contract.deposits[0].amount) == (800_000, 800_000)
  expect meadow.schedule.total_cost() == 36_000 + 2 * 800_000
}

test "a dollar sign lets nothing else through" {
  (field, text, message) = each(
    ("Permits cost", "$", "This is required."),
    ("Permits cost", "$$5", "Enter a whole number."),
    ("Permits cost", "5$", "Enter a whole number."),
    ("Permits cost", "$80,00", "Enter a whole number."),
    ("Permits cost", "$1.50", "Enter a whole number."),
    ("Permits cost", "$-5", "Give whole dollars, up to 10 billion."),
    ("Permits cost", "$10,000,000,001", "Give whole dollars, up to 10 billion."),
    ("Permits months", "$5", "Enter a whole number."),
  )

  tab = open_board()
  edit_parcel(tab, "Meadow")
  tab.type(field, text)
  tab.click("Save")
  expect read_all(tab, ".field-error") == [message] and tab.is_disabled("Undo")
}

test "an amount can be typed a key at a time" {
  tab = open_board()
  edit_parcel(tab, "Meadow")
  tab.type("Permits cost", "")
  for key in "$1,250".chars { tab.press("{key}") }
  expect tab.value("Permits cost") == "$1,250"
  tab.press("enter")
  expect stored_board(tab).parcels[1].schedule.total_cost() == 636_000 + 1_250
}
