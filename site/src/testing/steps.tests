// What the page tests do on a page that's open.
import json
import test_tabs { BrowserTab, css }
import ../rules/board { Board }

with test_tabs

pub const mistake = "The old length was a mistake"

// Each change is a field's label, and the text to type in it.
pub fn type_all(tab: BrowserTab, changes: [(Str, Str)]) {
  for (field, text) in changes { tab.type(field, text) }
}

pub fn show_parcel(tab: BrowserTab, name: Str) { tab.click(css(".parcel .name", text: name)) }

// Opens a parcel's form and types in it, without saving.
pub fn edit_parcel(tab: BrowserTab, name: Str, changes: [(Str, Str)] = []) {
  show_parcel(tab, name)
  tab.click("Edit")
  type_all(tab, changes)
}

// Does the same, and presses Save.
pub fn change_parcel(tab: BrowserTab, name: Str, changes: [(Str, Str)]) {
  edit_parcel(tab, name, changes)
  tab.click("Save")
}

pub fn delete_parcel(tab: BrowserTab, name: Str) {
  edit_parcel(tab, name)
  tab.click("Delete parcel")
}

pub fn delete_town(tab: BrowserTab, name: Str) {
  tab.click("Edit {name}")
  tab.click("Delete town")
}

pub fn add_birch(tab: BrowserTab) {
  tab.click("Add town")
  type_all(tab, [("Name", "Birch"), ("Finished lots", "30"), ("Homes sold a month", "2")])
  tab.click("Save")
}

// A tab that's frozen or asleep doesn't hear of the save.
pub fn another_tab_saves(tab: BrowserTab, board: Board, is_heard: Bool = true) {
  tab.store(:local, "board", json.encode(board), is_heard: is_heard)
}

// Presses on something and moves it by some of the board's 39 months, without letting go.
pub fn hold(tab: BrowserTab, selector: Str, months: Int) {
  (part, track) = (tab.bounding_box(css(selector)), tab.bounding_box(css(".ruler .track")))
  tab.point_at(css(selector), part.width / 2.0, part.height / 2.0)
  tab.pointer_down()
  x = part.x + part.width / 2.0 - track.x + F64(months) * track.width / 39.0
  tab.point_at(css(".ruler .track"), x, 5.0)
}

pub fn drag_by(tab: BrowserTab, selector: Str, months: Int) {
  hold(tab, selector, months)
  tab.pointer_up()
}
