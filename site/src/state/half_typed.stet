// A date that's half typed as a button is pressed. The press takes the focus from it, and the
// browser then makes 01 of a lone 0, and reports that as an entry before the click is heard.
import page

// This is true from such a press until the date has lost the focus. A date's field is emptied by an
// entry in that time, so it stays refused until it's entered again.
pub var is_leaving = false

fn has_focus() -> Bool {
  page.exists("[type=date]:focus:invalid, [type=month]:focus:invalid")
}

// A button that records dates calls this at mousedown. A tap sends that too, before the focus
// moves.
pub fn note_press() { @is_leaving = has_focus() }

// A submit button also calls this at its click. Enter in a field sends only that, and would leave
// the date to be filled in after the form had refused it.
pub fn note_click(button_id: Str) {
  if not has_focus() { return }
  @is_leaving = true
  Window.focus(button_id)
}

// A date's field calls this at its blur.
pub fn note_left() { @is_leaving = false }
