// What was agreed with the seller. Its dates are days on the calendar, and aren't counted from any
// stage, so they stay where they are when the work is delayed.
import time
import ./calendar { Day }
import ./money { Dollars }

pub data Deposit { amount: Dollars, due: Day, nonrefundable_from: Day }
  where due <= nonrefundable_from, "A deposit can't become nonrefundable before it's paid."

// A deposit is taken to be paid on the day that it's due.
pub fn Deposit.is_paid(self, day: time.Date) -> Bool { @due <= day }

pub fn Deposit.is_nonrefundable(self, day: time.Date) -> Bool { @nonrefundable_from <= day }

// The deposits count toward the price.
pub data Contract { price: Dollars, close_by: Day, deposits: List<Deposit> }
  where deposits.sum(deposit => deposit.amount) <= price,
    "The deposits come to more than the price."

pub fn Contract.nonrefundable_on(self, day: time.Date) -> Int {
  claim 0 <= result <= @price
  claim never panics

  @deposits.sum(deposit => if deposit.is_nonrefundable(day) { deposit.amount } else { 0 })
}

pub fn Contract.paid_on(self, day: time.Date) -> Int {
  claim 0 <= @nonrefundable_on(day) <= result <= @price

  @deposits.sum(deposit => if deposit.is_paid(day) { deposit.amount } else { 0 })
}

// The deposits that turn nonrefundable on one day.
pub data Turning { amount: Int = 0, count: Int = 0 }

spec fn turning_on(deposits: [Deposit], day: Day) -> (Int, Int) {
  (
    deposits.sum(it => if it.nonrefundable_from == day { it.amount } else { 0 }),
    deposits.count(it => it.nonrefundable_from == day),
  )
}

pub fn Contract.turnings(self) -> Map<Day, Turning> {
  // It has just the days on which a deposit turns, each with all that does.
  claim every day: Day {
    if result.get(day) is some(it) {
      it.count > 0 and (it.amount, it.count) == turning_on(@deposits, day)
    } else {
      turning_on(@deposits, day) == (0, 0)
    }
  }

  var by_day = Map<Day, Turning>()
  for at, deposit in @deposits {
    invariant every day: Day {
      if by_day.get(day) is some(it) {
        it.count > 0 and (it.amount, it.count) == turning_on(@deposits[..at], day)
      } else {
        turning_on(@deposits[..at], day) == (0, 0)
      }
    }

    edit turning = by_day.get_or_insert(deposit.nonrefundable_from, Turning {})
    turning.amount += deposit.amount
    turning.count += 1
  }

  by_day
}
