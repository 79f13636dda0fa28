// A town as its form holds it.
import ./calendar { EnteredMonth, Month }
import ./parcel { Name, Parcel }
import ./supply { Pace, Stock, Town, available_in, finished_by }

// `offered` is the number of lots that the form was filled in with. That comes from the projection,
// so it rests on parcels whose dates may yet be corrected.
pub data TownEntry { name: Name, pace: Pace, stock: Stock, offered: Int? }

// `before` is the town that's being edited, if it isn't a new one.
pub fn TownEntry.town(self, id: Int, before: Town?, now: EnteredMonth) -> Town {
  claim if before is none or before?.id == id { result.id == id }

  // Only a different number, or a new town's, is a count.
  claim if before is some(was) and @offered == @stock {
    result.stock == was.stock and result.counted == was.counted
  } else {
    result.stock == @stock and result.counted == now
  }

  // A new pace applies from this month on. Every other month since the count keeps the pace it had.
  claim every month: Month {
    if before is some(was) and @offered == @stock and (month < now or @pace == was.pace) {
      result.pace_in(month) == was.pace_in(month)
    } else {
      result.pace_in(month) == @pace
    }
  }

  if before is some(was) and @offered == @stock {
    var town = Town { ..was, name: @name.trim() }
    town.set_pace(@pace, now)
    return town
  }

  Town { id, name: @name.trim(), pace: @pace, stock: @stock, counted: now }
}

// Whatever becomes of the parcels afterward, a save that isn't a count gives the town no lot twice,
// and loses none.
pub proof fn keeps_every_lot(
  entry: TownEntry,
  town: Town,
  now: EnteredMonth,
  parcels: [Parcel],
  month: Month,
) {
  require entry.offered == entry.stock
  claim finished_by(entry.town(town.id, town, now), parcels, month)
    == finished_by(town, parcels, month)
}

// Nor does it change the lots available up to this month, or in any month if the pace is the same.
pub proof fn keeps_the_projection(
  entry: TownEntry,
  town: Town,
  now: EnteredMonth,
  parcels: [Parcel],
  month: Month,
) {
  require entry.offered == entry.stock and (month <= now or entry.pace == town.pace)
  claim available_in(entry.town(town.id, town, now), parcels, month)
    == available_in(town, parcels, month)
}
