// The diamonds that mark the days on which a parcel's deposits turn nonrefundable.
import clock { FakeClock }
import test_tabs { BrowserTab, css }
import ./oak { open_on, save_oak }
import ./rules/examples { phased_board }
import ./visits { read_all }

with Clock = FakeClock(), test_tabs

// Each diamond's tip, and the amount that's written beside it.
fn diamonds(tab: BrowserTab) -> List<(Text, Text)> {
  List.filled_by(tab.count(css(".deposit-mark")), i => {
    mark = ".close-by" + " + .deposit-mark".repeat(i + 1)
    (tab.attribute(css(mark), "data-tip") else "", read_all(tab, "{mark} b").join(""))
  })
}

test "deposits that turn on one day share a diamond, and are still listed apart" {
  tab = open_on("2027-01-22", board: phased_board())
  save_oak(tab, [
    ("Deposit 1 ($)", "300000"),
    ("Deposit 1 nonrefundable from", "2027-02-10"),
    ("Deposit 2 ($)", "5000"),
    ("Deposit 2 nonrefundable from", "2027-02-10"),
  ])
  tab.click("Save it")
  expect diamonds(tab) == [("$305,000 in 2 deposits is nonrefundable from Feb 10, 2027", "$305k")]
  expect read_all(tab, ".contract-date b")[2..4] == ["$300,000", "$5,000"]
  tab.click("Close details")
  expect read_all(tab, ".kind-nonrefundable b") == ["$300,000", "$5,000"]
  save_oak(tab, [("Deposit 2 nonrefundable from", "2027-08-10")])
  expect diamonds(tab) == [
    ("$300,000 is nonrefundable from Feb 10, 2027", "$300k"),
    ("$5,000 is nonrefundable from Aug 10, 2027", "$5k"),
  ]
}
