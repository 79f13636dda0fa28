// The contracts' dates that are still ahead.
import time
import ../rules/board { Board }
import ../rules/calendar { day_text, month_name, month_of }
import ../rules/deadlines { Deadline, upcoming }
import ../rules/parcel { Parcel }
import ../state/clock
import ../state/selection
import ./words

fn label(deadline: Deadline, today: time.Date) -> Text {
  has_turned = deadline.kind == :nonrefundable and deadline.has_passed(today)
  if has_turned { "Already nonrefundable" } else { deadline.kind.label }
}

fn warning(deadline: Deadline, parcel: Parcel, today: time.Date) -> Text? {
  match deadline.kind {
    :nonrefundable if month_of(deadline.day) < parcel.schedule.end_of(:permits) =>
      "Before permits are in"
    :closing if parcel.months_late() > 0 => "The plan is {words.months(parcel.months_late())} late"
    :closing if deadline.has_passed(today) => "The deadline has passed. Check that it closed."
    else => none
  }
}

pub view ComingUp(board: Board) {
  live dates = upcoming(board.parcels, clock.today)

  <h2>"Coming up"</h2>
  <p class="muted">
    if @dates.is_empty() {
      "No contract has a date ahead."
    } else {
      "These dates stay put when the work slips."
    }
  </p>
  <ol class="coming-up">
    for i, deadline in @dates key i {
      parcel = board.parcel(deadline.parcel_id) else continue
      previous = if i == 0 { clock.today } else { @dates[i - 1].day }
      <li>
        if deadline.day.year != previous.year { <h3>"{deadline.day.year}"</h3> }
        <Entry deadline={deadline} parcel={parcel}/>
      </li>
    }
  </ol>
}

view Entry(deadline: Deadline, parcel: Parcel) {
  <button class="plain entry kind-{deadline.kind.name}" on.click={selection.select(parcel.id)}>
    <time data-tip={day_text(deadline.day)}>
      <small>{month_name(month_of(deadline.day))}</small>
      " {deadline.day.day}"
    </time>
    <span class="what">
      <strong>{parcel.name}</strong>
      <small class="muted">{label(deadline, clock.today)}</small>
      if warning(deadline, parcel, clock.today) is some(text) {
        <small class="caution">{text}</small>
      }
    </span>
    <span class="when">
      <b>{words.dollars(deadline.amount)}</b>
      <small class="muted">{words.countdown(deadline.day, clock.today)}</small>
    </span>
  </button>
}
