// The ways that a page test opens the page. A test's clock starts on March 1, 2027, and to open the
// page on another day, its file needs `with Clock = FakeClock()`.
import clock { FakeClock }
import json
import test_tabs { BrowserTab, open_blank_tab, open_tab, wait }
import time
import ../rules/board { Board }
import ../rules/examples { lengths, phased_board, two_towns }
import ../rules/schedule { Schedule }
import ./old_saves { read_board }
import ./steps { show_parcel }

with Clock = FakeClock(), test_tabs

// Sizes of window.
const roomy = (1440, 1000)
pub const desktop = (1400, 900)
pub const phone = (390, 800)

pub fn open_board(
  board: Board = two_towns(),
  window: (Int, Int) = roomy,
  has_touch: Bool = false,
) -> BrowserTab {
  tab = open_blank_tab()
  if has_touch { tab.add_touch_screen() }
  tab.visit("/")
  tab.resize(window.0, window.1)
  tab.store(:local, "board", json.encode(board))
  tab
}

fn until_noon_on(day: Str) -> Duration {
  (time.parse("{day}T12:00:00Z") else panic("that isn't a date")) - Clock.now()
}

// Sets the device's date, before any tab is open.
pub fn set_today(day: Str) { Clock.jump_after(0s, until_noon_on(day)) }

pub fn open_on(
  day: Str,
  board: Board,
  window: (Int, Int) = roomy,
  has_touch: Bool = false,
) -> BrowserTab {
  set_today(day)
  open_board(board: board, window: window, has_touch: has_touch)
}

// The day has 30 seconds left. The page looks at the date once a minute, so after 45 seconds it
// hasn't yet seen the new day.
pub fn open_before_midnight(day: Str, board: Board) -> BrowserTab {
  Clock.jump_after(0s, until_noon_on(day) + 12h - 30s)
  open_board(board: board)
}

// Opens the page with the details of Oak, in its three phases.
pub fn open_oak(day: Str, window: (Int, Int) = roomy, has_touch: Bool = false) -> BrowserTab {
  tab = open_on(day, phased_board(), window: window, has_touch: has_touch)
  show_parcel(tab, "Oak")
  tab
}

pub fn abandon_oak_on(day: Str) -> BrowserTab {
  tab = open_oak(day)
  tab.click("Abandon parcel")
  tab
}

// An open page would wake once a minute, which is slow to run for a month.
pub fn come_back_on(tab: BrowserTab, day: Str) -> BrowserTab {
  tab.close()
  wait(until_noon_on(day))
  open_tab("/")
}

pub fn stored_board(tab: BrowserTab) -> Board { read_board(tab.stored(:local, "board") else "") }

// The first parcel's.
pub fn stored_schedule(tab: BrowserTab) -> Schedule { stored_board(tab).parcels[0].schedule }

// Each of its phases' months, with the waits between them.
pub fn stored_site_work(tab: BrowserTab) -> List<Int> { lengths(stored_schedule(tab))[4..] }
