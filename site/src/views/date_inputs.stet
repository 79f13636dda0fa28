// A form's fields for dates. One that was refused as half typed is emptied, and not filled in.
import editing { Draft }
import ../rules/calendar { Day }
import ../rules/parcel_entry { Start }
import ../state/half_typed

pub view DayInput(edit day: Draft<Day>, ...input) {
  <input
    type="date"
    value={edit @day}
    on.input={if half_typed.is_leaving { editing.enter_invalid(edit @day, "") }}
    on.blur={half_typed.note_left()}
    ...
  />
}

pub view MonthInput(edit month: Draft<Start>) {
  <input
    type="month"
    placeholder="2027-03"
    value={edit @month}
    on.input={if half_typed.is_leaving { editing.enter_invalid(edit @month, "") }}
    on.blur={half_typed.note_left()}
  />
}
