// The projection of a town's finished lots against its pace of sales.
import ./calendar { EnteredMonth, Month }
import ./parcel { Name, Parcel }

pub type Pace = Int where 0 <= it <= 10_000, "Give a whole number of homes, up to 10,000."
pub type Stock = Int where 0 <= it <= 1_000_000_000, "Give a whole number of lots."

// A pace that was replaced as the month `until` began.
pub data EarlierPace { pace: Pace, until: EnteredMonth }

// `stock` is the finished lots that the town had when the month `counted` began, and `pace` is the
// homes that it's expected to sell each month. `earlier_paces` has the oldest first.
pub data Town {
  key id: Int,
  name: Name,
  pace: Pace,
  stock: Stock,
  counted: EnteredMonth,
  earlier_paces: List<EarlierPace> = [],
}

pub fn Town.pace_in(self, month: Month) -> Pace {
  @earlier_paces.first_where(earlier => month < earlier.until)?.pace else @pace
}

pub fn Town.set_pace(edit self, pace: Pace, now: EnteredMonth) {
  if pace == @pace { return }

  // A device whose date was ahead may have ended a pace later than this month.
  for edit earlier in @earlier_paces { earlier.until = min(earlier.until, now) }
  if not @earlier_paces.any(earlier => earlier.until == now) {
    @earlier_paces.push(EarlierPace { pace: @pace, until: now })
  }

  @pace = pace
}

// `available` includes the month's new lots. `short` is the sales that find no lot, which are lost
// and don't wait for a later month.
pub data Supply { key month: Month, new_lots: Int, available: Int, sold: Int, short: Int }

// Every lot that the town has had by this month, sold or not.
pub spec fn finished_by(town: Town, parcels: [Parcel], month: Int) -> Int {
  town.stock + parcels.sum(parcel => {
    if parcel.town_id == town.id { parcel.lots_supplied(town.counted, month) } else { 0 }
  })
}

// The homes sold from the town's count until this month begins. Each month sells at its pace, out
// of the lots that are finished and haven't been sold.
pub spec fn sold_before(town: Town, parcels: [Parcel], month: Month) -> Int {
  if month <= town.counted { return 0 }
  earlier = sold_before(town, parcels, month - 1)
  earlier + min(town.pace_in(month - 1), finished_by(town, parcels, month - 1) - earlier)
}

pub spec fn available_in(town: Town, parcels: [Parcel], month: Month) -> Int {
  finished_by(town, parcels, month) - sold_before(town, parcels, month)
}

// Whether a month's four figures are right.
spec fn Supply.is_true_of(self, town: Town, parcels: [Parcel]) -> Bool {
  @new_lots == finished_by(town, parcels, @month) - finished_by(town, parcels, @month - 1)
    and @available == available_in(town, parcels, @month)
    and 0 <= @sold == min(town.pace_in(@month), @available)
    and @short == town.pace_in(@month) - @sold
}

// Lots that were ready by the time of the count are in the stock already.
fn Town.new_lots(self, parcels: [Parcel], month: Month) -> Int {
  claim 0 <= result == finished_by(self, parcels, month) - finished_by(self, parcels, month - 1)

  var lots = 0
  for at, parcel in parcels {
    invariant 0
      <= lots
      == finished_by(self, parcels[..at], month) - finished_by(self, parcels[..at], month - 1)

    if parcel.town_id == @id and @counted < month { lots += parcel.lots_arriving(month) }
  }

  lots
}

// Projects every month from the town's count up to `end`.
fn project(town: Town, parcels: [Parcel], end: Month) -> List<Supply> {
  claim result.size == max(0, end - town.counted)
  claim every i, supply in result { supply.month == town.counted + i }
  claim every supply in result { supply.is_true_of(town, parcels) }

  // The lots available are those whose site work has ended, less those that were sold earlier.
  claim every i, supply in result {
    supply.available == finished_by(town, parcels, supply.month) - result[..i].sum(it => it.sold)
  }

  // The town sells at each month's pace while it has lots, and never sells one that it hasn't got.
  claim every supply in result {
    0 <= supply.sold == min(town.pace_in(supply.month), supply.available)
      and supply.short == town.pace_in(supply.month) - supply.sold
  }

  var months = List<Supply>()
  var left: Int = town.stock
  for month in town.counted..end {
    invariant left == finished_by(town, parcels, month - 1) - months.sum(it => it.sold)
    invariant months.sum(it => it.sold) == sold_before(town, parcels, month)

    new_lots = town.new_lots(parcels, month)
    available = left + new_lots
    pace = town.pace_in(month)
    sold = min(pace, available)
    months.push(Supply { month, new_lots, available, sold, short: pace - sold })
    left = available - sold
  }

  months
}

// The part of the projection that's still to come.
pub fn outlook(town: Town, parcels: [Parcel], now: Month, end: Month) -> List<Supply> {
  // Each month is there once, in order. If a device's date is before the count, they start there.
  spec first = max(now, town.counted)
  claim result.size == max(0, end - first)
  claim every i, supply in result {
    supply.month == first + i and supply.is_true_of(town, parcels)
  }

  // No lot is sold twice, or before its site work has ended.
  claim every i, supply in result {
    sold_before(town, parcels, first) + result[..i + 1].sum(it => it.sold)
      <= finished_by(town, parcels, supply.month)
  }

  months = project(town, parcels, end)
  months[(now - town.counted).clamp(0, months.size)..]
}

// The same parcels, with one of them as it was before a change.
pub fn as_before(parcels: [Parcel], before: Parcel) -> List<Parcel> {
  claim result.size == parcels.size
  claim every i, parcel in parcels {
    result[i] == if parcel.id == before.id { before } else { parcel }
  }

  parcels.map(parcel => if parcel.id == before.id { before } else { parcel })
}

pub fn Town.lots_in(self, parcels: [Parcel], month: Month) -> Int {
  claim 0 <= result == available_in(self, parcels, month)

  project(self, parcels, month + 1).last()?.available else @stock
}

// A run of months in which a town is short of lots, and the sales that it misses in them.
pub data Gap { key first: Month, last: Month, homes: Int }

spec fn are_consecutive(months: [Supply]) -> Bool {
  every i, supply in months { supply.month == months[0].month + i }
}

// Whether these are just the gaps, given the sales that are missed in each month from `first` on.
spec fn are_the_gaps(found: [Gap], first: Int, missed: [Int]) -> Bool {
  // Each gap is a run of short months, and has their missed sales.
  are_short = every gap in found {
    first <= gap.first <= gap.last < first + missed.size
      and gap.homes == missed[gap.first - first..gap.last - first + 1].sum()
      and every i, homes in missed {
        if gap.first <= first + i <= gap.last { homes > 0 }
      }
  }

  // No short month is left out, and no gap is split in two or out of order.
  are_all = every i, homes in missed {
    if homes > 0 {
      any gap in found { gap.first <= first + i <= gap.last }
    }
  }

  are_short and are_all and every i in 1..found.size { found[i - 1].last + 1 < found[i].first }
}

pub fn gaps(months: [Supply]) -> List<Gap> {
  spec first = months.first()?.month else 0
  spec missed = months.map(supply => supply.short)
  claim if are_consecutive(months) { are_the_gaps(result, first, missed) }
  claim result.sum(gap => gap.homes) == months.sum(supply => max(0, supply.short))

  var found = List<Gap>()
  for supply in months {
    if supply.short <= 0 { continue }
    if edit found.last() is some(gap) and gap.last + 1 == supply.month {
      gap.last = supply.month
      gap.homes += supply.short
    } else {
      found.push(Gap { first: supply.month, last: supply.month, homes: supply.short })
    }
  }

  found
}

// The sales that `after` misses and `before` didn't. Both have to cover the same months.
pub fn gaps_opened(before: [Supply], after: [Supply]) -> List<Gap> {
  require before.size == after.size
  spec first = after.first()?.month else 0
  spec newly_missed = range_list(0, after.size).map(i => after[i].short - before[i].short)
  claim if are_consecutive(after) { are_the_gaps(result, first, newly_missed) }

  gaps(List.filled_by(after.size, i => Supply {
    ..after[i],
    short: after[i].short - before[i].short,
  }))
}

// The sales that a month misses.
spec fn missed_in(town: Town, parcels: [Parcel], month: Month) -> Int {
  max(0, town.pace_in(month) - available_in(town, parcels, month))
}

spec fn is_in_a_gap(found: [Gap], month: Month) -> Bool {
  any gap in found { gap.first <= month <= gap.last }
}

// Of the months on show, just those that miss a sale are in a gap, so no shortage is hidden.
pub proof fn every_shortage_is_shown(
  town: Town,
  parcels: [Parcel],
  now: EnteredMonth,
  end: Month,
  month: Month,
) {
  require max(now, town.counted) <= month < end
  claim is_in_a_gap(gaps(outlook(town, parcels, now, end)), month)
    == (missed_in(town, parcels, month) > 0)

  spec (months, first) = (outlook(town, parcels, now, end), max(now, town.counted))
  spec missed = months.map(supply => supply.short)
  prove missed[month - first] == missed_in(town, parcels, month)
}

// And just those that a change makes worse are in a gap that it opens.
pub proof fn every_new_shortage_is_shown(
  town: Town,
  before: [Parcel],
  after: [Parcel],
  now: EnteredMonth,
  end: Month,
  month: Month,
) {
  require max(now, town.counted) <= month < end

  spec opened = gaps_opened(outlook(town, before, now, end), outlook(town, after, now, end))
  claim is_in_a_gap(opened, month)
    == (missed_in(town, after, month) > missed_in(town, before, month))

  spec (was, will_be) = (outlook(town, before, now, end), outlook(town, after, now, end))
  spec first = max(now, town.counted)
  spec worse = range_list(0, will_be.size).map(i => will_be[i].short - was[i].short)
  prove worse[month - first] == missed_in(town, after, month) - missed_in(town, before, month)
}
