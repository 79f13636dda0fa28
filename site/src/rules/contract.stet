// What was agreed with the seller. Its dates are days on the calendar, and aren't counted from any
// stage, so they stay where they are when the work is delayed.
import time
import ./calendar { Day }
import ./money { Dollars }

pub data Deposit { amount: Dollars, due: Day, nonrefundable_from: Day }
  where due <= nonrefundable_from, "A deposit can't become nonrefundable before it's paid."

// A deposit is taken to be paid on the day that it's due.
pub fn Deposit.is_paid(self, day: time.Date) -> Bool { @due <= day }

pub fn Deposit.is_nonrefundable(self, day: time.Date) -> Bool { @nonrefundable_from <= day }

// The deposits count toward the price.
pub data Contract { price: Dollars, close_by: Day, deposits: List<Deposit> }
  where deposits.sum(deposit => deposit.amount) <= price,
    "The deposits come to more than the price."

pub fn Contract.nonrefundable_on(self, day: time.Date) -> Int {
  claim 0 <= result <= @price
  claim never panics

  @deposits.sum(deposit => if deposit.is_nonrefundable(day) { deposit.amount } else { 0 })
}

pub fn Contract.paid_on(self, day: time.Date) -> Int {
  claim 0 <= @nonrefundable_on(day) <= result <= @price

  @deposits.sum(deposit => if deposit.is_paid(day) { deposit.amount } else { 0 })
}
