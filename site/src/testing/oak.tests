// The steps that the tests of Oak share.
import clock { FakeClock }
import test_tabs { BrowserTab, css }
import time
import ../rules/calendar { month_of, month_text }
import ./visits { percent, read_all, ready }

with Clock = FakeClock(), test_tabs

pub const mistake = "The old length was a mistake"

pub fn show_oak(tab: BrowserTab) { tab.click(css("#parcel-1 .name")) }

// Opens Oak's form and types in it, without saving.
pub fn edit_oak(tab: BrowserTab, changes: [(Str, Str)]) {
  show_oak(tab)
  tab.click("Edit")
  for (field, text) in changes { tab.type(field, text) }
}

pub fn save_oak(tab: BrowserTab, changes: [(Str, Str)]) {
  edit_oak(tab, changes)
  tab.click("Save")
}

pub fn add_birch(tab: BrowserTab) {
  tab.click("Add town")
  tab.type("Name", "Birch")
  tab.type("Finished lots", "30")
  tab.type("Homes sold a month", "2")
  tab.click("Save")
}

// The sums that the page is asking about, which are none if it isn't asking.
pub fn sums_asked(tab: BrowserTab) -> List<Text> {
  question = read_all(tab, "dialog:not(.parcel-form) p").join(" ")
  question.split(' ').list().filter(it => it.starts_with("$")).map(it => it.replace(".", ""))
}

pub fn spent_and_lost(tab: BrowserTab) -> List<Text> { read_all(tab, ".details .exit dd")[1..3] }

pub fn ready_months(tab: BrowserTab) -> List<Text> {
  ready(tab, "Oak").split(',').list().map(it => Text(it.trim()))
}

// The lots that the chart gives Alder in a month such as "Apr 2028".
pub fn available_in(tab: BrowserTab, month: Str) -> Int? {
  tip = try tab.attribute(css(".month[data-tip^='{month}']"), "data-tip")
  tip.words().list()[2].to_int()
}

// Each gap's missed sales and months, going by where its band lies among the board's 39 months.
pub fn gaps_shown(tab: BrowserTab) -> List<Text> {
  labels = read_all(tab, ".gap-label b")
  List.filled_by(labels.size, i => {
    band = ".gap-band:nth-child({i + 1})"
    first = month_of(time.date(Clock.now())) - 3 + months_along(tab, band, "left")
    last = first + months_along(tab, band, "width") - 1
    "{labels[i].replace("−", "")} from {month_text(first)} to {month_text(last)}"
  })
}

fn months_along(tab: BrowserTab, selector: Str, property: Str) -> Int {
  share = percent(tab, selector, property).to_float() else panic("that isn't a number")
  (share * 0.39).round().to_int() else panic("that isn't finite")
}
