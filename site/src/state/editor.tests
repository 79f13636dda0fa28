// Every way out of a form but its own buttons.
import test_tabs { BrowserTab, css }
import ../rules/examples { two_towns }
import ../testing/visits { open_board, stored_board }

with test_tabs

fn open_each_form() -> BrowserTab {
  tab = open_board()
  tab.click("Orchard")
  tab.click(each("Add town", "Edit Alder", "Add parcel", "Edit"))
  tab
}

test "Escape discards what was typed only once they agree" {
  tab = open_each_form()
  tab.type("Name", "Hilltop")
  tab.press("escape")
  tab.click("Keep editing")
  expect tab.value("Name") == "Hilltop"

  // The second press answers the question.
  for _ in 0..2 { tab.press("escape") }
  expect tab.value("Name") == "Hilltop"
  tab.press("escape")
  tab.click("Discard")
  expect not tab.is_visible(css("dialog")) and stored_board(tab) == two_towns()
}

test "the browser asks before a reload, just when something was typed" {
  tab = open_each_form()
  is_typed = each(true, false)
  if is_typed { tab.type("Name", "Hilltop") }
  tab.reload()
  expect tab.browser_messages().has("Leave site?") == is_typed
}

test "Escape closes an untouched form, and nothing is asked once a form has closed" {
  tab = open_each_form()
  if each(true, false) {
    tab.press("escape")
  } else {
    tab.type("Name", "Hilltop")
    tab.click("Cancel")
  }

  expect not tab.is_visible(css("dialog"))
  tab.reload()
  expect tab.browser_messages().is_empty()
}
