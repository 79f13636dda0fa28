// How figures are put into words.
import ../rules/calendar { month_name, month_text, year_of }
import ../rules/supply { Gap }

pub fn months(count: Int) -> Text { count.with_noun("month", "months") }

pub fn lots(count: Int) -> Text { count.with_noun("lot", "lots") }

pub fn sales(count: Int) -> Text { count.with_noun("sale", "sales") }

pub fn period(gap: Gap) -> Text {
  if gap.first == gap.last { return month_text(gap.first) }
  is_one_year = year_of(gap.first) == year_of(gap.last)
  from = if is_one_year { month_name(gap.first) } else { month_text(gap.first) }
  "{from} to {month_text(gap.last)}"
}
