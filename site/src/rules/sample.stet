// The made-up builder that a first visit shows. Its dates are counted from this month, so it always
// has a deposit about to become nonrefundable and a town about to run short.
import ./board { Board }
import ./calendar { Day, EnteredMonth, Month, first_month, last_day_of, last_month }
import ./contract { Contract, Deposit }
import ./parcel { Parcel }
import ./schedule { Length, Lots, Phase, Schedule, Work }
import ./supply { Town }

// `start` is in months from now, and `permits` and `site_work` are those stages' lengths.
table Deal | title: Str | town_id: Int | lots: Lots | lot_price: Int | start: Int | permits: Length
    | site_work: Length {
  miller | "Miller Farm"     | 1 | 72  | 30_000 | -16 | 8  | 9
  heron  | "Heron Ridge"     | 1 | 84  | 35_000 | -5  | 9  | 9
  quarry | "Old Quarry Road" | 1 | 96  | 25_000 | 6   | 10 | 9
  willow | "Willow Bend"     | 2 | 40  | 40_000 | -15 | 7  | 7
  sutter | "Sutter Orchard"  | 2 | 110 | 40_000 | -2  | 8  | 8
  birch  | "Birch Hollow"    | 3 | 48  | 50_000 | -10 | 9  | 8
  tanner | "Tanner's Field"  | 3 | 64  | 50_000 | 2   | 10 | 9
}

fn work(months: Length, cost: Int) -> Work { Work { planned: months, months, cost } }

fn Deal.schedule(self, now: Month) -> Schedule {
  Schedule {
    start: now + @start,
    stages: [work(1, 5_000), work(3, 60_000), work(@permits, @permits * 20_000), work(1, 25_000)],
    phases: [Phase { id: 0, wait: 0, lots: @lots, work: work(@site_work, @lots * 36_000) }],
  }
}

// The contract allows a month more than the plan needs.
fn Deal.contract(self, schedule: Schedule) -> Contract {
  price = @lots * @lot_price
  first = Deposit {
    amount: price / 40,
    due: @day_in(schedule.start),
    nonrefundable_from: @day_in(schedule.end_of(:investigation) - 1),
  }

  second = Deposit {
    amount: price / 10,
    due: @day_in(schedule.start_of(:permits)),
    nonrefundable_from: @day_in(schedule.end_of(:permits)),
  }

  Contract { price, close_by: last_day_of(schedule.end_of(:purchase)), deposits: [first, second] }
}

// Each deal has a day of the month of its own, as if it had been signed on that day.
fn Deal.day_in(self, month: Month) -> Day { last_day_of(month).with_day(4 + 3 * Int(self)) }

pub fn sample_board(now: EnteredMonth) -> Board {
  var board = Board()
  board.put_town(Town { id: 1, name: "Cedar Falls", pace: 6, stock: 44, counted: now })
  board.put_town(Town { id: 2, name: "Fairhaven", pace: 5, stock: 30, counted: now })
  board.put_town(Town { id: 3, name: "Lake Marlow", pace: 4, stock: 58, counted: now })

  // The deals' dates reach up to two years either way, and have to stay in this century.
  base = now.clamp(first_month + 24, last_month - 24)
  for deal in Deal.all {
    schedule = deal.schedule(base)
    board.put_parcel(Parcel {
      id: Int(deal) + 1,
      town_id: deal.town_id,
      name: deal.title,
      contract: deal.contract(schedule),
      schedule,
    })
  }

  board
}
