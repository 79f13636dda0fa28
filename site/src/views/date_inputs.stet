// The fields for dates, and the buttons that record them. Use these for every such field or button,
// since together they keep a half-typed date from being recorded.
//
// Pressing a button takes the focus from the date. The browser then makes 01 of a lone 0, and
// reports that as an entry before the click is heard. These fields are emptied by such an entry,
// so the date stays refused until it's entered again.
import editing { Draft }
import page
import ../rules/calendar { Day }
import ../rules/parcel_entry { Start }

// This is true from a press on one of the buttons until a half-typed date has lost the focus.
var is_leaving_half_typed = false

fn is_half_typed() -> Bool {
  page.exists("[type=date]:focus:invalid, [type=month]:focus:invalid")
}

pub view DayInput(edit day: Draft<Day>, ...input) {
  <input
    type="date"
    value={edit @day}
    on.input={if @is_leaving_half_typed { editing.enter_invalid(edit @day, "") }}
    on.blur={@is_leaving_half_typed = false}
    ...
  />
}

pub view MonthInput(edit month: Draft<Start>) {
  <input
    type="month"
    placeholder="2027-03"
    value={edit @month}
    on.input={if @is_leaving_half_typed { editing.enter_invalid(edit @month, "") }}
    on.blur={@is_leaving_half_typed = false}
  />
}

// A day that isn't part of a form. A half-typed date's text is empty, and the field goes back to
// that when the browser's entry isn't passed on.
pub view DayTextInput(text: Str, on.enter: Text, ...input) {
  <input
    type="date"
    value={text}
    on.input={if not @is_leaving_half_typed { on.enter(value) }}
    on.blur={@is_leaving_half_typed = false}
    ...
  />
}

// A tap sends mousedown too, before the focus moves.
pub view RecordButton(children: view(), ...button) {
  <button on.mousedown={@is_leaving_half_typed = is_half_typed()} ...>children()</button>
}

// A form's RecordButton. Enter in a field clicks it and leaves the focus where it is, so the date
// would be filled in later, after the form had refused it. The button takes the focus to settle
// that.
pub view SubmitButton(id: HtmlName, children: view(), ...button) {
  fn leave_half_typed() {
    if not is_half_typed() { return }
    @is_leaving_half_typed = true
    Window.focus(id)
  }

  <RecordButton id={id} on.click={leave_half_typed()} ...>children()</RecordButton>
}
