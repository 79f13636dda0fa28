// The flag for a parcel's closing deadline, and the diamonds for its deposits.
import clock as device_clock { FakeClock }
import test_tabs { BrowserTab, css }
import ../rules/calendar { day_text }
import ../rules/contract { Deposit }
import ../rules/examples { day, phased_board, phased_oak }
import ../testing/figures { read_all }
import ../testing/steps { another_tab_saves, change_parcel }
import ../testing/visits { open_board, open_on }

with Clock = FakeClock(), test_tabs

// Each diamond's tip, and the amount that's written beside it.
fn diamonds(tab: BrowserTab) -> List<(Text, Text)> {
  List.filled_by(tab.count(css(".deposit-mark")), i => {
    mark = ".close-by" + " + .deposit-mark".repeat(i + 1)
    (tab.attribute(css(mark), "data-tip") else "", read_all(tab, "{mark} b").join(""))
  })
}

test "deposits that turn on one day share a diamond, and are still listed apart" {
  tab = open_on("2027-01-22", phased_board())
  change_parcel(tab, "Oak", [
    ("Deposit 1 ($)", "300000"),
    ("Deposit 1 nonrefundable from", "2027-02-10"),
    ("Deposit 2 ($)", "5000"),
    ("Deposit 2 nonrefundable from", "2027-02-10"),
  ])
  tab.click("Save it")
  expect diamonds(tab) == [("$305,000 in 2 deposits is nonrefundable from Feb 10, 2027", "$305k")]
  expect read_all(tab, ".contract-date b")[2..4] == ["$300,000", "$5,000"]
  tab.click("Close details")
  expect read_all(tab, ".kind-nonrefundable b") == ["$300,000", "$5,000"]
  change_parcel(tab, "Oak", [("Deposit 2 nonrefundable from", "2027-08-10")])
  expect diamonds(tab) == [
    ("$300,000 is nonrefundable from Feb 10, 2027", "$300k"),
    ("$5,000 is nonrefundable from Aug 10, 2027", "$5k"),
  ]
}

// The first day is off the board, and the third is too near the second to have its amount beside
// it.
const days: List<Text> = ["2026-09-30", "2027-02-10", "2027-02-11", "2027-08-10"]
const amounts = [100, 20, 3]

test "however deposits fall, each day on the board has one diamond, with all that turns then" {
  set_time_limit(120s)
  tab = open_on("2027-01-22", phased_board())
  for number in 0..64 {
    picks = [number % 4, number / 4 % 4, number / 16]
    var oak = phased_oak()
    oak.contract.deposits = List.filled_by(3, i => Deposit {
      amount: amounts[i],
      due: day("2026-06-15"),
      nonrefundable_from: day(days[picks[i]]),
    })

    var expected = List<(Text, Text)>()
    for pick in 1..days.size {
      turning = [0, 1, 2].filter(i => picks[i] == pick)
      if turning.is_empty() { continue }
      sum = "${turning.sum(i => amounts[i])}"
      what = if turning.size == 1 { sum } else { "{sum} in {turning.size} deposits" }
      beside = if pick == 2 and picks.has(1) { "" } else { sum }
      expected.push(("{what} is nonrefundable from {day_text(day(days[pick]))}", beside))
    }

    another_tab_saves(tab, phased_board(oak: oak))
    expect diamonds(tab).sorted() == expected.sorted()
  }
}

test "a contract's marks name their days" {
  tab = open_board()
  expect tab.attribute(css("#parcel-2 .deposit-mark"), "data-tip")
    == "$75,000 is nonrefundable from Feb 10, 2028"
  expect tab.attribute(css("#parcel-2 .close-by"), "data-tip") == "Must close by Mar 31, 2028"
}
