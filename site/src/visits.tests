// Steps that the page tests share. A test's clock starts on March 1, 2027.
import json
import test_tabs { BrowserTab, css, open_blank_tab, open_tab, wait }
import time
import ./rules/board { Board }
import ./rules/examples { two_towns }

pub fn open_board(board: Board = two_towns(), has_touch: Bool = false) -> BrowserTab {
  tab = open_blank_tab()
  if has_touch { tab.add_touch_screen() }
  tab.visit("/")
  tab.resize(1440, 1000)
  tab.store(:local, "board", json.encode(board))
  tab
}

pub fn until(day: Str) -> Duration {
  (time.parse("{day}T12:00:00Z") else panic("that isn't a date")) - Clock.now()
}

// An open page would wake once a minute, which is slow to run for a month.
pub fn come_back_on(tab: BrowserTab, day: Str) -> BrowserTab {
  tab.close()
  wait(until(day))
  open_tab("/")
}

pub fn stored_board(tab: BrowserTab) -> Board {
  json.try_decode<Board>(tab.stored(:local, "board") else "") else panic("no board is saved")
}

pub fn read_all(tab: BrowserTab, selector: Str) -> List<Text> { tab.texts(css(selector)) }

// A length in an element's style, such as its height, to the nearest tenth of a percent.
pub fn percent(tab: BrowserTab, selector: Str, property: Str) -> Text {
  style = tab.attribute(css(selector), "style") else ""
  (_, some(rest)) = style.cut_text("{property}:") else panic("the style has no such property")
  (rest.cut('%').0.trim().to_float() else panic("that isn't a percentage")).to_fixed(1)
}

// Presses on something and moves it by some of the board's 39 months, without letting go.
pub fn hold(tab: BrowserTab, selector: Str, months: Int) {
  (part, track) = (tab.bounding_box(css(selector)), tab.bounding_box(css(".ruler .track")))
  tab.point_at(css(selector), part.width / 2.0, part.height / 2.0)
  tab.pointer_down()
  x = part.x + part.width / 2.0 - track.x + F64(months) * track.width / 39.0
  tab.point_at(css(".ruler .track"), x, 5.0)
}

pub fn ready(tab: BrowserTab, name: Str) -> Text {
  (tab.attribute("Move {name}", "aria-valuetext") else "").replace("Lots ready ", "")
}
