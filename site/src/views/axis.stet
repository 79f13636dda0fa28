// Where months and days fall along the board, as percentages of its width.
import time
import ../rules/calendar { Month, last_day_of, month_of }

pub const months_of_history = 3

// The board shows the months from `first` up to, but not including, `end`.
pub data Axis { first: Month, end: Month }

pub fn Axis.width(self, months: Int) -> F64 { 100.0 * F64(months) / F64(@end - @first) }

pub fn Axis.at(self, month: Month) -> F64 { @width(month - @first) }

pub fn Axis.at_day(self, day: time.Date) -> F64 {
  month = month_of(day)
  @at(month) + @width(1) * (F64(day.day) - 0.5) / F64(last_day_of(month).day)
}

pub fn Axis.has(self, month: Month) -> Bool { @first <= month < @end }

// A part of a whole as a percentage, which is 0 if the whole is.
pub fn share(part: Int, whole: Int) -> F64 { 100.0 * F64(part) / F64(max(1, whole)) }
