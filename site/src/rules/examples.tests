// Small values that the tests share, with round numbers that can be checked by hand.
import time
import ./calendar { Day, Month, month_of }
import ./schedule { Length, Lots, Phase, Schedule, Work }
import ./money { Dollars }
import ./board { Board }
import ./supply { Town }
import ./contract { Contract, Deposit }
import ./parcel { Parcel }

pub fn day(text: Str) -> Day { time.Date.parse(text) else panic("that isn't a date") }

pub fn month(text: Str) -> Month { month_of(day("{text}-01")) }

fn work(months: Length, cost: Dollars) -> Work { Work { planned: months, months, cost } }

// From December 2026, that's investigation in January to March, permits in April to July, purchase
// in August and site work in September to November. The lots are ready in December 2027.
pub fn year_long(start: Str = "2026-12", lots: Lots = 40) -> Schedule {
  Schedule {
    start: month(start),
    stages: [work(1, 1_000), work(3, 30_000), work(4, 80_000), work(1, 5_000)],
    phases: [Phase { id: 0, wait: 0, lots, work: work(3, 600_000) }],
  }
}

pub fn orchard(start: Str = "2026-12", lots: Lots = 40, id: Int = 1, town_id: Int = 1) -> Parcel {
  Parcel {
    id,
    town_id,
    name: "Orchard",
    schedule: year_long(start, lots: lots),
    contract: Contract {
      price: 2_000_000,
      close_by: day("2027-09-15"),
      deposits: [
        Deposit { amount: 50_000, due: day("2026-12-10"), nonrefundable_from: day("2027-02-10") },
        Deposit { amount: 100_000, due: day("2027-02-15"), nonrefundable_from: day("2027-03-21") },
        Deposit { amount: 200_000, due: day("2027-06-01"), nonrefundable_from: day("2027-08-05") },
      ],
    },
  }
}

// From March 2027, Alder's stock lasts until Orchard's lots arrive in December, and those last
// until Meadow's arrive in June 2028. Birch has no parcels, and runs out in August 2027.
pub fn two_towns(first: Parcel = orchard()) -> Board {
  var board = Board()
  board.put_town(Town { id: 1, name: "Alder", pace: 6, stock: 56, counted: month("2027-03") })
  board.put_town(Town { id: 2, name: "Birch", pace: 2, stock: 11, counted: month("2027-03") })
  board.put_parcel(first)
  board.put_parcel(meadow())
  board
}

fn meadow() -> Parcel {
  deposit = Deposit {
    amount: 75_000,
    due: day("2027-06-20"),
    nonrefundable_from: day("2028-02-10"),
  }

  Parcel {
    ..orchard("2027-06", lots: 150, id: 2),
    name: "Meadow",
    contract: Contract { price: 3_000_000, close_by: day("2028-03-31"), deposits: [deposit] },
  }
}

// Oak's phases are worked in March to August 2027, December 2027 to March 2028, and June to October
// 2028.
pub fn phased_oak() -> Parcel {
  Parcel {
    id: 1,
    town_id: 1,
    name: "Oak",
    schedule: Schedule {
      start: month("2026-06"),
      stages: [work(1, 2_000), work(3, 24_000), work(4, 80_000), work(1, 10_000)],
      phases: [
        Phase { id: 0, wait: 0, lots: 40, work: work(6, 1_200_000) },
        Phase { id: 1, wait: 3, lots: 30, work: work(4, 800_000) },
        Phase { id: 2, wait: 2, lots: 20, work: work(5, 500_000) },
      ],
    },
    contract: Contract {
      price: 2_000_000,
      close_by: day("2027-09-30"),
      deposits: [
        Deposit { amount: 50_000, due: day("2026-06-15"), nonrefundable_from: day("2026-10-01") },
        Deposit { amount: 100_000, due: day("2026-12-01"), nonrefundable_from: day("2027-01-20") },
      ],
    },
  }
}

// Oak with eight phases of a month each, and a month's wait before every other one.
pub fn oak_in_eight(lots: Lots) -> Parcel {
  var oak = phased_oak()
  oak.schedule.phases = List.filled_by(8, id => Phase { id, wait: id % 2, lots, work: work(1, 0) })
  oak
}

pub fn phased_board(oak: Parcel = phased_oak()) -> Board {
  var board = Board()
  board.put_town(Town { id: 1, name: "Alder", pace: 5, stock: 20, counted: month("2027-01") })
  board.put_parcel(oak)
  board
}

// The lengths of the stages, and then of each wait and phase.
pub fn lengths(schedule: Schedule) -> List<Int> {
  schedule.steps().map(step => schedule.span(step).months())
}

// The months that the cost of each stage and phase is spread over.
pub fn spreads(schedule: Schedule) -> List<Length> {
  schedule.stages.map(work => work.planned) + schedule.phases.map(phase => phase.work.planned)
}
