// A contract's dates, which are drawn apart from the bar because they don't move with it.
import icons { Icon }
import ../rules/calendar { Day, day_text, month_of }
import ../rules/contract { Turning }
import ../rules/parcel { Parcel }
import ../state/clock
import ./axis { Axis }
import ./words

// About how much of the board's width an amount takes, as a percentage.
const label_room = 5.5

// An amount is written to the left of its mark, unless another mark or the edge is in the way.
fn has_room(day: Day, turnings: Map<Day, Turning>, axis: Axis) -> Bool {
  x = axis.at_day(day)
  x > label_room and turnings.count((other, _) => x - label_room < axis.at_day(other) <= x) == 1
}

fn describe(day: Day, turning: Turning) -> Text {
  how_many = if turning.count > 1 { " in {turning.count.with_commas()} deposits" } else { "" }
  "{words.dollars(turning.amount)}{how_many} is nonrefundable from {day_text(day)}"
}

pub view ContractMarks(parcel: Parcel, axis: Axis) {
  live deadline = axis.at_day(parcel.contract.close_by)
  live is_late = parcel.will_close_late(clock.today)
  live turnings = parcel.contract.turnings()

  if @is_late {
    <span
      class="overrun"
      style.left="{@deadline}%"
      style.width="{axis.at(parcel.closing() + 1) - @deadline}%"
    >
      <b>"Closes {words.months(parcel.months_late())} late"</b>
    </span>
  }
  if axis.has(month_of(parcel.contract.close_by)) {
    <span
      class="close-by"
      class.late={@is_late}
      style.left="{@deadline}%"
      data-tip="Must close by {day_text(parcel.contract.close_by)}"
    >
      <Icon name={icons.flag_triangle_right}/>
    </span>
  }
  for day, turning in @turnings {
    if not axis.has(month_of(day)) { continue }
    <span class="deposit-mark" style.left="{axis.at_day(day)}%" data-tip={describe(day, turning)}>
      if has_room(day, @turnings, axis) { <b>{words.short_dollars(turning.amount)}</b> }
      <span class="diamond" class.hard={day <= (parcel.abandoned_on else clock.today)}></span>
    </span>
  }
}
