// What a new length in a parcel's form does to the money spent.
import clock { FakeClock }
import test_tabs { css }
import ./oak { open_on, save_oak, show_oak, spent_and_lost }
import ./visits { come_back_on, ready }

with Clock = FakeClock(), test_tabs

test "a typed delay keeps the money spent, as the + button does" {
  var tab = open_on("2027-01-08")
  show_oak(tab)
  expect spent_and_lost(tab) == ["$86,000", "$136,000"]
  if each(true, false) {
    for _ in 0..4 { tab.click("Lengthen Permits") }
  } else {
    save_oak(tab, [("Permits months", "8")])
  }

  expect not tab.is_visible(css("dialog"))
  expect spent_and_lost(tab) == ["$86,000", "$136,000"] and ready(tab, "Oak") == "Jan 2028"
  tab = come_back_on(tab, "2027-02-08")
  show_oak(tab)
  expect spent_and_lost(tab) == ["$106,000", "$256,000"]
}
