// What the page says of a contract's date as it comes and goes.
import clock { FakeClock }
import test_tabs { BrowserTab, css }
import ./oak { edit_oak, open_on, show_oak, spent_and_lost }
import ./visits { come_back_on, read_all }

with Clock = FakeClock(), test_tabs

fn next_to_turn(tab: BrowserTab) -> List<Text> { read_all(tab, ".overview > :nth-child(2) dd") }

// The amount and the label of each deposit that Coming up lists by its nonrefundable date.
fn turning(tab: BrowserTab) -> List<Text> {
  labels = read_all(tab, ".kind-nonrefundable .what .muted")
  amounts = read_all(tab, ".kind-nonrefundable b")
  List.filled_by(labels.size, i => "{amounts[i]} {labels[i]}")
}

test "on its own day, a deposit is already nonrefundable, and isn't the next to turn" {
  var tab = open_on("2027-01-08")
  edit_oak(tab, [])
  tab.click("Add a deposit")
  tab.type("Deposit 3 ($)", "25000")
  tab.type("Deposit 3 due", "2027-02-10")
  tab.type("Deposit 3 nonrefundable from", "2027-02-10")
  tab.click("Save")
  expect not tab.is_visible(css("dialog"))

  tab = come_back_on(tab, "2027-01-19")
  expect next_to_turn(tab) == ["$100k", "Oak, tomorrow"]

  tab = come_back_on(tab, "2027-01-20")
  expect next_to_turn(tab) == ["$25k", "Oak, in 21 days"]
  expect turning(tab) == ["$100,000 Already nonrefundable", "$25,000 Turns nonrefundable"]
  show_oak(tab)
  expect spent_and_lost(tab)[1] == "$236,000"

  tab = come_back_on(tab, "2027-01-21")
  expect turning(tab) == ["$25,000 Turns nonrefundable"]
}
