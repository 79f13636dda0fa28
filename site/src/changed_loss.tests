// The question that comes before a save that would change a parcel's Lost figure.
import clock { FakeClock }
import test_tabs { BrowserTab, css }
import ./oak { open_on, save_oak, show_oak, spent_and_lost }
import ./visits { come_back_on, read_all }

with Clock = FakeClock(), test_tabs

// The sums that the page is asking about, or none of them if it isn't asking.
fn sums_asked(tab: BrowserTab) -> List<Text> {
  question = read_all(tab, "dialog:not(.parcel-form) p").join(" ")
  question.split(' ').list().filter(it => it.starts_with("$")).map(it => it.replace(".", ""))
}

test "a slip in an abandoned parcel's form doesn't change its loss unasked" {
  var tab = open_on("2027-01-08")
  show_oak(tab)
  tab.click("Abandon parcel")
  tab = come_back_on(tab, "2027-02-08")
  save_oak(tab, [("Name", "Old Oak")])
  expect not tab.is_visible(css("dialog")) and spent_and_lost(tab)[1] == "$136,000"
  save_oak(tab, [("Offer starts", "2026-01")])
  expect spent_and_lost(tab)[1] == "$136,000"
  expect sums_asked(tab) == ["$136,000", "$2,716,000"]
  tab.click("Keep editing")
  tab.click("Cancel")
  expect read_all(tab, ".overview .value")[3] == "$136k"
}
