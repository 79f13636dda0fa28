// How figures are put into words.
import time
import ../rules/parcel { Parcel }
import ../rules/calendar { Month, month_name, month_text, year_of }
import ../rules/schedule { Schedule, Step }
import ../rules/supply { Gap }

pub fn months(count: Int) -> Text { count.with_noun("month", "months") }

pub fn lots(count: Int) -> Text { count.with_noun("lot", "lots") }

pub fn sales(count: Int) -> Text { count.with_noun("sale", "sales") }

pub fn period(gap: Gap) -> Text {
  if gap.first == gap.last { return month_text(gap.first) }
  is_one_year = year_of(gap.first) == year_of(gap.last)
  from = if is_one_year { month_name(gap.first) } else { month_text(gap.first) }
  "{from} to {month_text(gap.last)}"
}

pub fn dollars(amount: Int) -> Text { "${amount.with_commas()}" }

// A rounded amount, for where there's little room.
pub fn short_dollars(amount: Int) -> Text {
  if amount < 1_000 { return "${amount}" }
  if amount < 999_500 { return "${(amount + 500) / 1_000}k" }
  hundredths = (amount + 5_000) / 10_000
  "${hundredths / 100}.{(hundredths % 100).zero_pad(2)}M"
}

expect [999, 1_500, 999_499, 999_500, 2_345_000].map(short_dollars)
  == ["$999", "$2k", "$999k", "$1.00M", "$2.35M"]

pub const site_work = "Site work"
pub const waiting = "Wait"

// A parcel's only phase is just its site work, and is named so.
pub fn phase_name(at: Int, phase_count: Int) -> Text {
  if phase_count == 1 { site_work } else { "Phase {at + 1}" }
}

pub fn step_name(schedule: Schedule, step: Step) -> Text {
  match step {
    :stage(stage) => stage.label
    :wait(at) => "Wait for phase {at + 1}"
    :phase(at) => phase_name(at, schedule.phases.size)
  }
}

pub fn status(parcel: Parcel, now: Month) -> Text {
  if parcel.is_abandoned() { return "Abandoned" }
  if now < parcel.schedule.start { return "Not started" }
  step = parcel.schedule.step_in(now) else return "Finished"
  count = parcel.schedule.phases.size
  match step {
    :wait(at) => "Waiting for phase {at + 1}"
    :phase(at) if count > 1 => "Phase {at + 1} of {count}"
    else => step_name(parcel.schedule, step)
  }
}

pub fn countdown(day: time.Date, today: time.Date) -> Text {
  days = time.days_between(today, day)
  if days < 0 { return "{(-days).with_noun("day", "days")} ago" }
  match days {
    0 => "today"
    1 => "tomorrow"
    2..=90 => "in {days} days"
    else => "in {months(today.months_until(day))}"
  }
}
