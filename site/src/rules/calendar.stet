// Plans are made in whole months, and contracts name exact days.
import time

// A month is a count from January of the year 0, so that months can be added and subtracted.
pub type Month = Int

pub const first_month = 2000 * 12
pub const last_month = 2099 * 12 + 11

// What people enter is held to this century, which catches a mistyped year.
pub type EnteredMonth = Int where first_month <= it <= last_month
pub type Day = time.Date where 2000 <= it.year <= 2099, "Give a date from 2000 to 2099."

const month_names: List<Text> = [
  "Jan", "Feb", "Mar", "Apr", "May", "Jun", "Jul", "Aug", "Sep", "Oct", "Nov", "Dec",
]

pub fn month_of(day: time.Date) -> Month {
  claim year_month(result) == time.YearMonth { year: day.year, month: day.month }

  Int(day.year) * 12 + Int(day.month) - 1
}

pub fn year_of(month: Month) -> Int { month.floor_div(12) }

pub fn year_month(month: Month) -> time.YearMonth {
  time.YearMonth { year: year_of(month), month: month.floor_mod(12) + 1 }
}

pub fn last_day_of(month: Month) -> time.Date {
  claim month_of(result) == month
  claim every day: time.Date { (day <= result) == (month_of(day) <= month) }

  year_month(month).last_day()
}

pub fn month_name(month: Month) -> Text { month_names[month.floor_mod(12)] }

pub fn month_text(month: Month) -> Text { "{month_name(month)} {year_of(month)}" }

pub fn day_text(day: time.Date) -> Text { "{month_name(month_of(day))} {day.day}, {day.year}" }

expect month_text(2027 * 12 + 11) == "Dec 2027"
expect month_text(2027 * 12 + 12) == "Jan 2028"
expect day_text(time.Date { year: 2028, month: 2, day: 29 }) == "Feb 29, 2028"
