// What Undo and Redo make of an arrow key that's held on a parcel's bar.
import clock { FakeClock }
import test_tabs { BrowserTab }
import ./oak { edit_oak, open_on }
import ./rules/calendar { month_text }
import ./rules/examples { orchard, phased_board }
import ./rules/parcel { Parcel }
import ./visits { stored_board }

with Clock = FakeClock(), test_tabs

fn open_with_elm() -> BrowserTab {
  var board = phased_board()
  board.put_parcel(Parcel { ..orchard("2027-06", id: 2), name: "Elm" })
  open_on("2027-01-22", board: board)
}

fn hold_on_elm(tab: BrowserTab, key: Str, presses: Int) {
  tab.focus("Move Elm")
  tab.key_down(key)
  for _ in 1..presses { tab.key_repeat(key) }
  tab.key_up(key)
}

fn elm_start(tab: BrowserTab) -> Text {
  month_text(stored_board(tab).parcel(2)?.schedule.start else panic("Elm has gone"))
}

// Where Elm starts after each of some clicks on a button.
fn starts_after(tab: BrowserTab, button: Str, clicks: Int) -> List<Text> {
  List.filled_by(clicks, _ => {
    tab.click(button)
    elm_start(tab)
  })
}

test "a deleted parcel can be brought back after two long holds" {
  set_time_limit(120s)
  tab = open_with_elm()
  with_oak = stored_board(tab)
  edit_oak(tab, [])
  tab.click("Delete parcel")
  without_oak = stored_board(tab)
  hold_on_elm(tab, "right", 100)
  hold_on_elm(tab, "left", 100)
  expect starts_after(tab, "Undo", 3) == ["Oct 2035", "Jun 2027", "Jun 2027"]
  expect stored_board(tab) == with_oak and tab.is_disabled("Undo")
  expect starts_after(tab, "Redo", 3) == ["Jun 2027", "Oct 2035", "Jun 2027"]
  expect stored_board(tab) == without_oak and tab.is_disabled("Redo")
  for _ in 0..3 { tab.press_in("Move Elm", "right") }
  expect starts_after(tab, "Undo", 3) == ["Aug 2027", "Jul 2027", "Jun 2027"]
}
