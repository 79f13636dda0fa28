// What the page tests read back from the page.
import clock { FakeClock }
import test_tabs { BrowserTab, css }
import time
import ../rules/calendar { month_of, month_text }

with Clock = FakeClock(), test_tabs

pub fn read_all(tab: BrowserTab, selector: Str) -> List<Text> { tab.texts(css(selector)) }

// A length in an element's style, such as its height, to the nearest tenth of a percent.
pub fn percent(tab: BrowserTab, selector: Str, property: Str) -> Text {
  style = tab.attribute(css(selector), "style") else ""
  (_, some(rest)) = style.cut_text("{property}:") else panic("the style has no such property")
  (rest.cut('%').0.trim().to_float() else panic("that isn't a percentage")).to_fixed(1)
}

pub fn ready(tab: BrowserTab, name: Str) -> Text {
  (tab.attribute("Move {name}", "aria-valuetext") else "").replace("Lots ready ", "")
}

// The sums that the page is asking about, which are none if it isn't asking.
pub fn sums_asked(tab: BrowserTab) -> List<Text> {
  question = read_all(tab, "dialog:not(.parcel-form) p").join(" ")
  question.split(' ').list().filter(it => it.starts_with("$")).map(it => it.replace(".", ""))
}

pub fn spent_and_lost(tab: BrowserTab) -> List<Text> { read_all(tab, ".details .exit dd")[1..3] }

pub fn ready_months(tab: BrowserTab) -> List<Text> {
  ready(tab, "Oak").split(',').list().map(it => Text(it.trim()))
}

// The lots that the chart gives Alder in a month such as "Apr 2028".
pub fn available_in(tab: BrowserTab, month: Str) -> Int? {
  tip = try tab.attribute(css(".month[data-tip^='{month}']"), "data-tip")
  tip.words().list()[2].to_int()
}

// Each gap's missed sales and months, going by where its band lies among the board's 39 months.
pub fn gaps_shown(tab: BrowserTab) -> List<Text> {
  labels = read_all(tab, ".gap-label b")
  List.filled_by(labels.size, i => {
    band = ".gap-band:nth-child({i + 1})"
    first = month_of(time.date(Clock.now())) - 3 + months_along(tab, band, "left")
    last = first + months_along(tab, band, "width") - 1
    "{labels[i].replace("−", "")} from {month_text(first)} to {month_text(last)}"
  })
}

fn months_along(tab: BrowserTab, selector: Str, property: Str) -> Int {
  share = percent(tab, selector, property).to_float() else panic("that isn't a number")
  (share * 0.39).round().to_int() else panic("that isn't finite")
}
