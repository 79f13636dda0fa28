// What the page tests read back from the page.
import clock { FakeClock }
import test_tabs { BrowserTab, css }
import time
import ../rules/calendar { month_of, month_text }

with Clock = FakeClock(), test_tabs

pub fn read_all(tab: BrowserTab, selector: Str) -> List<Text> { tab.texts(css(selector)) }

// A length in an element's style, such as its height, to the nearest tenth of a percent.
pub fn percent(tab: BrowserTab, selector: Str, property: Str) -> Text {
  style = tab.attribute(css(selector), "style") else ""
  (_, some(rest)) = style.cut_text("{property}:") else panic("the style has no such property")
  (rest.cut('%').0.trim().to_float() else panic("that isn't a percentage")).to_fixed(1)
}

pub fn ready(tab: BrowserTab, name: Str) -> Text {
  (tab.attribute("Move {name}", "aria-valuetext") else "").replace("Lots ready ", "")
}

// The sums that the page is asking about, which are none if it isn't asking.
pub fn sums_asked(tab: BrowserTab) -> List<Text> {
  question = read_all(tab, "dialog:not(.parcel-form) p").join(" ")
  question.split(' ').list().filter(it => it.starts_with("$")).map(it => it.replace(".", ""))
}

// The four figures above the board, or the notes under them.
pub data OverviewShown { runs_out: Text, next_to_turn: Text, committed: Text, lost: Text }

pub fn overview(tab: BrowserTab) -> OverviewShown { read_overview(tab, ".value") }

pub fn overview_notes(tab: BrowserTab) -> OverviewShown { read_overview(tab, ".value + dd") }

fn read_overview(tab: BrowserTab, part: Str) -> OverviewShown {
  expect read_all(tab, ".overview dt") == [
    "First to run out of lots",
    "Next to turn nonrefundable",
    "Committed to open deals",
    "Lost by walking away",
  ]

  [runs_out, next_to_turn, committed, lost] =
    read_all(tab, ".overview {part}") else panic("there aren't four figures")
  OverviewShown { runs_out, next_to_turn, committed, lost }
}

// What walking away loses. `kept` is the line about the lots that are kept, if there is one.
pub data ExitShown { deposits: Text, spent: Text, lost: Text, refunded: Text, kept: Text? = none }

// That's in a parcel's details, or else on the card, which is ".impact".
pub fn exit_shown(tab: BrowserTab, within: Str = ".details") -> ExitShown {
  expect read_all(tab, "{within} .exit dt")
    == ["Nonrefundable deposits", "Money spent", "Lost", "Deposits refunded"]
  match read_all(tab, "{within} .exit dd") {
    [deposits, spent, lost, refunded] => ExitShown { deposits, spent, lost, refunded }
    [deposits, spent, lost, kept, refunded] => ExitShown { deposits, spent, lost, refunded, kept }
    else => panic("those aren't the figures of a loss")
  }
}

pub fn lost_shown(tab: BrowserTab) -> Text { exit_shown(tab).lost }

pub fn spent_and_lost(tab: BrowserTab) -> (Text, Text) {
  shown = exit_shown(tab)
  (shown.spent, shown.lost)
}

pub fn exit_heading(tab: BrowserTab) -> Text { read_all(tab, ".details h3")[0] }

// A step's length in a parcel's details.
pub fn length_shown(tab: BrowserTab, step: Str) -> Text {
  read_all(tab, ".stage-row:has([aria-label='Lengthen {step}']) b").join("")
}

// Each of the card's figures, after its label.
pub fn card_rows(tab: BrowserTab) -> List<Text> {
  read_all(tab, ".impact dl > div > *").chunks(2).map(row => row.join(": "))
}

pub fn ready_months(tab: BrowserTab) -> List<Text> {
  ready(tab, "Oak").split(',').list().map(it => Text(it.trim()))
}

// The lots that the chart gives Alder in a month such as "Apr 2028".
pub fn available_in(tab: BrowserTab, month: Str) -> Int? {
  tip = try tab.attribute(css(".month[data-tip^='{month}']"), "data-tip")
  tip.words().list()[2].to_int()
}

// Each gap's missed sales and months, going by where its band lies among the board's 39 months.
pub fn gaps_shown(tab: BrowserTab) -> List<Text> {
  labels = read_all(tab, ".gap-label b")
  List.filled_by(labels.size, i => {
    band = ".gap-band:nth-child({i + 1})"
    first = month_of(time.date(Clock.now())) - 3 + months_along(tab, band, "left")
    last = first + months_along(tab, band, "width") - 1
    "{labels[i].replace("−", "")} from {month_text(first)} to {month_text(last)}"
  })
}

fn months_along(tab: BrowserTab, selector: Str, property: Str) -> Int {
  share = percent(tab, selector, property).to_float() else panic("that isn't a number")
  (share * 0.39).round().to_int() else panic("that isn't finite")
}

pub fn is_near(a: F64, b: F64) -> Bool { (a - b).abs() < 0.5 }

// The reason that starts at a field's left edge, just below it, and is no wider.
pub fn reason_under(tab: BrowserTab, field: Str) -> Text? {
  box = tab.bounding_box(field)
  at = try tab.bounding_boxes(css(".field-error")).find_where(
    it => is_near(it.x, box.x)
      and 0.0 <= it.y - (box.y + box.height) <= 8.0
      and it.width < box.width + 0.5
  )

  read_all(tab, ".field-error")[at]
}
