// The person's own date, which keeps up if the page is left open overnight.
import locale
import ../rules/calendar { Day, EnteredMonth, month_of }

pub var today = local_day()
pub live now: EnteredMonth = month_of(@today)

fn local_day() -> Day {
  locale.local_date(Clock.now()) else panic("the device has no date")
}

pub fn read_again() { @today = local_day() }

task keep_up {
  loop {
    await sleep(1m)
    read_again()
  }
}
