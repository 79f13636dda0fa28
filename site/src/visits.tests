// Steps that the page tests share. A test's clock starts on March 1, 2027.
import json
import test_tabs { BrowserTab, css, open_tab }
import ./rules/board { Board }
import ./rules/examples { two_towns }

pub fn open_board(board: Board = two_towns()) -> BrowserTab {
  tab = open_tab("/")
  tab.resize(1440, 1000)
  tab.store(:local, "board", json.encode(board))
  tab
}

pub fn read_all(tab: BrowserTab, selector: Str) -> List<Text> { tab.texts(css(selector)) }

// A length in an element's style, such as its height, to the nearest tenth of a percent.
pub fn percent(tab: BrowserTab, selector: Str, property: Str) -> Text {
  style = tab.attribute(css(selector), "style") else ""
  (_, some(rest)) = style.cut_text("{property}:") else panic("the style has no such property")
  (rest.cut('%').0.trim().to_float() else panic("that isn't a percentage")).to_fixed(1)
}
