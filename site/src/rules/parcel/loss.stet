// Abandoning a parcel loses exactly the deposits that have become nonrefundable, plus money spent.
part of parcel

// All the cash that has gone out by this day, if the deal is still on.
pub fn Parcel.paid_by(self, day: time.Date) -> Int {
  spec due = @contract.deposits.filter(deposit => deposit.due <= day)
  claim result - @schedule.spent_before(month_of(day))
    == if @has_closed(day) { @contract.price } else { due.sum(deposit => deposit.amount) }

  for_land = if @has_closed(day) { @contract.price } else { @contract.paid_on(day) }
  for_land + @schedule.spent_before(month_of(day))
}

// What becomes of the money that has been paid, if the deal is abandoned.
pub data Exit { forfeited: Int, spent: Int, refunded: Int }

pub fn Exit.lost(self) -> Int { @forfeited + @spent }

// The loss is exactly the deposits that have become nonrefundable, plus the money spent. Once the
// land is bought that's its whole price, in which the deposits are counted once.
pub spec fn Parcel.loss_on(self, day: time.Date) -> Int {
  work = @schedule.due_before(month_of(day))
  if @has_closed(day) { return @contract.price + work }
  nonrefundable = @contract.deposits.filter(deposit => deposit.nonrefundable_from <= day)
  nonrefundable.sum(deposit => deposit.amount) + work
}

pub spec fn Parcel.refund_on(self, day: time.Date) -> Int {
  if @has_closed(day) { return 0 }
  refundable = @contract.deposits.filter(deposit => deposit.due <= day < deposit.nonrefundable_from)
  refundable.sum(deposit => deposit.amount)
}

pub fn Parcel.exit_on(self, day: time.Date) -> Exit {
  claim result.lost() == @loss_on(day) and result.refunded == @refund_on(day)

  // Deposits stop turning nonrefundable when the land is bought.
  spec last = if @has_closed(day) { last_day_of(@closing()) } else { day }
  spec nonrefundable = @contract.deposits.filter(deposit => deposit.nonrefundable_from <= last)
  claim result.forfeited == nonrefundable.sum(deposit => deposit.amount)

  // Nobody loses money that they never paid, and no dollar that they did pay goes missing.
  claim result.forfeited >= 0 and result.spent >= 0 and result.refunded >= 0
  claim result.lost() + result.refunded == @paid_by(day)

  spent = @schedule.spent_before(month_of(day))
  if @has_closed(day) {
    forfeited = @contract.nonrefundable_on(last_day_of(@closing()))
    return Exit { forfeited, spent: spent + @contract.price - forfeited, refunded: 0 }
  }

  forfeited = @contract.nonrefundable_on(day)
  Exit { forfeited, spent, refunded: @contract.paid_on(day) - forfeited }
}

// Money that's lost on one day is never won back by waiting.
pub proof fn waiting_never_lowers_the_loss(parcel: Parcel, earlier: Day, later: Day) {
  require earlier <= later
  claim parcel.exit_on(earlier).lost() <= parcel.exit_on(later).lost()

  spending_only_grows(parcel.schedule, month_of(earlier), month_of(later))
}
