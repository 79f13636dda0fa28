// A contract's dates, which are drawn apart from the bar because they don't move with it.
import icons { Icon }
import ../rules/calendar { day_text, month_of }
import ../rules/contract { Deposit }
import ../rules/parcel { Parcel }
import ../state/clock
import ./axis { Axis }
import ./words

// About how much of the board's width an amount takes, as a percentage.
const label_room = 5.5

// An amount is written to the left of its mark, unless another mark or the edge is in the way.
fn has_room(deposit: Deposit, deposits: [Deposit], axis: Axis) -> Bool {
  x = axis.at_day(deposit.nonrefundable_from)
  x > label_room
    and deposits.count(it => x - label_room < axis.at_day(it.nonrefundable_from) <= x) == 1
}

pub view ContractMarks(parcel: Parcel, axis: Axis) {
  live deadline = axis.at_day(parcel.contract.close_by)
  live is_late = parcel.will_close_late(clock.today)

  if @is_late {
    <span
      class="overrun"
      style.left="{@deadline}%"
      style.width="{axis.at(parcel.closing() + 1) - @deadline}%"
    >
      <b>"Closes {words.months(parcel.months_late())} late"</b>
    </span>
  }
  if axis.has(month_of(parcel.contract.close_by)) {
    <span
      class="close-by"
      class.late={@is_late}
      style.left="{@deadline}%"
      data-tip="Must close by {day_text(parcel.contract.close_by)}"
    >
      <Icon name={icons.flag_triangle_right}/>
    </span>
  }
  for i, deposit in parcel.contract.deposits key i {
    if not axis.has(month_of(deposit.nonrefundable_from)) { continue }
    <span
      class="deposit-mark"
      style.left="{axis.at_day(deposit.nonrefundable_from)}%"
      data-tip="{words.dollars(deposit.amount)} is nonrefundable from {day_text(deposit.nonrefundable_from)}"
    >
      if has_room(deposit, parcel.contract.deposits, axis) {
        <b>{words.short_dollars(deposit.amount)}</b>
      }
      <span
        class="diamond"
        class.hard={deposit.is_nonrefundable(parcel.abandoned_on else clock.today)}
      ></span>
    </span>
  }
}
