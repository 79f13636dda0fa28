import ./examples { day, month, orchard, phased_oak }

fn town(stock: Stock, counted: Str = "2027-09") -> Town {
  Town { id: 1, name: "Alder", pace: 6, stock, counted: month(counted) }
}

fn next_year(town: Town, parcels: [Parcel]) -> List<Supply> {
  outlook(town, parcels, month("2027-09"), month("2028-09"))
}

test "lots arrive in the month after site work, and missed sales aren't made up" {
  months = next_year(town(10), [orchard()])
  expect months.map(it => it.available) == [10, 4, 0, 40, 34, 28, 22, 16, 10, 4, 0, 0]
  expect months.sum(it => it.sold) == 50
  expect gaps(months) == [
    Gap { first: month("2027-10"), last: month("2027-11"), homes: 8 },
    Gap { first: month("2028-06"), last: month("2028-08"), homes: 14 },
  ]
}

test "selling the last lot just as more arrive leaves no gap" {
  expect gaps(next_year(town(18), [orchard(), orchard(id: 2)])).is_empty()
}

test "another town's parcels and abandoned ones supply nothing" {
  abandoned = Parcel { ..orchard(), abandoned_on: day("2027-03-01") }
  expect next_year(town(10), [orchard(town_id: 2), abandoned]) == next_year(town(10), [])
}

test "an old count is run forward to this month" {
  expect next_year(town(30, counted: "2027-06"), [orchard("2026-08")])[0].available == 30 - 18 + 40
}

test "lots that were ready at the count aren't counted again" {
  expect next_year(town(40), [orchard("2026-09"), orchard("2025-01")]).sum(it => it.sold) == 40
}

test "a town that sells nothing never runs out" {
  expect gaps(next_year(Town { ..town(0), pace: 0 }, [])).is_empty()
}

test "changing the pace again in one month leaves no trace of the first change" {
  var once = town(30, counted: "2027-06"), twice = town(30, counted: "2027-06")
  once.set_pace(2, month("2027-09"))
  for pace in [9, 2] { twice.set_pace(pace, month("2027-09")) }
  expect twice == once
}

test "a new pace applies from this month, though the last was set on a later date" {
  var alder = town(30, counted: "2027-08")
  alder.set_pace(1, month("2027-11"))
  alder.set_pace(4, month("2027-09"))
  expect next_year(alder, [])[..4].map(it => it.available) == [24, 20, 16, 12]
}

test "on a device whose date is before the count, the projection starts at the count" {
  alder = town(30, counted: "2027-11")
  expect next_year(alder, [])[..2].map(it => (it.month, it.available))
    == [(month("2027-11"), 30), (month("2027-12"), 24)]
  expect alder.lots_in([], month("2027-09")) == 30
  expect next_year(town(30, counted: "2030-01"), []).is_empty()
}

test "a delay can open one gap and shrink another, and each counts only the difference" {
  (before, after) = (next_year(town(10), [orchard()]), next_year(town(10), [orchard("2027-02")]))
  expect gaps_opened(before, after)
    == [Gap { first: month("2027-12"), last: month("2028-01"), homes: 12 }]
  expect gaps_opened(after, before)
    == [Gap { first: month("2028-06"), last: month("2028-08"), homes: 12 }]
}

test "each phase's lots arrive after its own work, unless the count has them" {
  (counted, arrivals) = each(("2027-08", [40, 30, 20]), ("2027-09", [0, 30, 20]))
  months = outlook(town(0, counted: counted), [phased_oak()], month("2027-09"), month("2030-01"))
  expect [0, 7, 14].map(ahead => months[ahead].new_lots) == arrivals
  expect months.sum(it => it.sold) == arrivals.sum()
}
