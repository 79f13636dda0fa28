// A board with one deal under way, and the steps that its tests share. They need a FakeClock.
import clock { FakeClock }
import json
import test_tabs { BrowserTab, css }
import time
import ./rules/board { Board }
import ./rules/calendar { month_of, month_text }
import ./visits { open_board, percent, read_all, ready, until }

with Clock = FakeClock(), test_tabs

// This is written out, so that it stays as an earlier version of the page saved it. Oak's offer is
// in June 2026, its investigation in July to September, its permits in October to January, its
// purchase in February 2027 and its site work in March to August.
pub const saved_board = `{"towns":[{"id":1,"name":"Alder","pace":5,"stock":20,"counted":24324}],`
  + `"parcels":[{"id":1,"town_id":1,"name":"Oak","lots":60,"schedule":{"start":24317,"phases":[`
  + `{"planned":1,"months":1,"cost":2000},{"planned":3,"months":3,"cost":24000},`
  + `{"planned":4,"months":4,"cost":80000},{"planned":1,"months":1,"cost":10000},`
  + `{"planned":6,"months":6,"cost":1200000}]},`
  + `"contract":{"price":2000000,"close_by":"2027-09-30","deposits":[`
  + `{"amount":50000,"due":"2026-06-15","nonrefundable_from":"2026-10-01"},`
  + `{"amount":100000,"due":"2026-12-01","nonrefundable_from":"2027-01-20"}]}}]}`

pub const mistake = "The old length was a mistake"

pub fn oak_board() -> Board {
  json.try_decode<Board>(saved_board) else panic("the board can't be read")
}

pub fn open_on(day: Str, board: Board = oak_board()) -> BrowserTab {
  Clock.jump_after(0s, until(day))
  open_board(board: board)
}

pub fn show_oak(tab: BrowserTab) { tab.click(css("#parcel-1 .name")) }

// Opens Oak's form and types in it, without saving.
pub fn edit_oak(tab: BrowserTab, changes: [(Str, Str)]) {
  show_oak(tab)
  tab.click("Edit")
  for (field, text) in changes { tab.type(field, text) }
}

pub fn save_oak(tab: BrowserTab, changes: [(Str, Str)]) {
  edit_oak(tab, changes)
  tab.click("Save")
}

pub fn add_birch(tab: BrowserTab) {
  tab.click("Add town")
  tab.type("Name", "Birch")
  tab.type("Finished lots", "30")
  tab.type("Homes sold a month", "2")
  tab.click("Save")
}

// The sums that the page is asking about, which are none if it isn't asking.
pub fn sums_asked(tab: BrowserTab) -> List<Text> {
  question = read_all(tab, "dialog:not(.parcel-form) p").join(" ")
  question.split(' ').list().filter(it => it.starts_with("$")).map(it => it.replace(".", ""))
}

pub fn spent_and_lost(tab: BrowserTab) -> List<Text> { read_all(tab, ".details .exit dd")[1..3] }

pub fn ready_months(tab: BrowserTab) -> List<Text> {
  ready(tab, "Oak").split(',').list().map(it => Text(it.trim()))
}

// The lots that the chart gives Alder in a month such as "Apr 2028".
pub fn available_in(tab: BrowserTab, month: Str) -> Int? {
  tip = try tab.attribute(css(".month[data-tip^='{month}']"), "data-tip")
  tip.words().list()[2].to_int()
}

// Each gap's missed sales and months, going by where its band lies among the board's 39 months.
pub fn gaps_shown(tab: BrowserTab) -> List<Text> {
  labels = read_all(tab, ".gap-label b")
  List.filled_by(labels.size, i => {
    band = ".gap-band:nth-child({i + 1})"
    first = month_of(time.date(Clock.now())) - 3 + months_along(tab, band, "left")
    last = first + months_along(tab, band, "width") - 1
    "{labels[i].replace("−", "")} from {month_text(first)} to {month_text(last)}"
  })
}

fn months_along(tab: BrowserTab, selector: Str, property: Str) -> Int {
  share = percent(tab, selector, property).to_float() else panic("that isn't a number")
  (share * 0.39).round().to_int() else panic("that isn't finite")
}
