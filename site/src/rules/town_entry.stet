// A town as its form holds it.
import ./calendar { EnteredMonth, Month }
import ./parcel { Name, Parcel }
import ./supply { Pace, Stock, Town, available_in, finished_by }

// The projection can offer more lots than a count may have, so the field itself has no top.
pub type TypedLots = Int where 0 <= it, "Give a whole number of lots."

// `offered` is the number of lots that the form was filled in with. That comes from the projection,
// so it rests on parcels whose dates may yet be corrected.
pub data TownEntry { name: Name, pace: Pace, stock: TypedLots, offered: Int? }

// `before` is the town that's being edited, if it isn't a new one. This is none if the entry is a
// count of too many lots.
pub fn TownEntry.town(self, id: Int, before: Town?, now: EnteredMonth) -> Town? {
  // The number that was offered is always taken, and any other up to a billion.
  claim (result is none) == ((before is none or @offered != @stock) and @stock > 1_000_000_000)

  claim if result is some(town) and (before is none or before?.id == id) { town.id == id }

  // Only a different number, or a new town's, is a count.
  claim if result is some(town) {
    if before is some(was) and @offered == @stock {
      town.stock == was.stock and town.counted == was.counted
    } else {
      town.stock == @stock and town.counted == now
    }
  }

  // A new pace applies from this month on. Every other month since the count keeps the pace it had.
  claim if result is some(town) {
    every month: Month {
      if before is some(was) and @offered == @stock and (month < now or @pace == was.pace) {
        town.pace_in(month) == was.pace_in(month)
      } else {
        town.pace_in(month) == @pace
      }
    }
  }

  if before is some(was) and @offered == @stock {
    var town = Town { ..was, name: @name.trim() }
    town.set_pace(@pace, now)
    return town
  }

  Town { id, name: @name.trim(), pace: @pace, stock: try Stock.of(@stock), counted: now }
}

// Whatever becomes of the parcels afterward, a save that isn't a count gives the town no lot twice,
// and loses none.
pub proof fn keeps_every_lot(
  entry: TownEntry,
  town: Town,
  now: EnteredMonth,
  parcels: [Parcel],
  month: Month,
) {
  require entry.offered == entry.stock
  claim entry.town(town.id, town, now) is some(saved)
    and finished_by(saved, parcels, month) == finished_by(town, parcels, month)
}

// Nor does it change the lots available up to this month, or in any month if the pace is the same.
pub proof fn keeps_the_projection(
  entry: TownEntry,
  town: Town,
  now: EnteredMonth,
  parcels: [Parcel],
  month: Month,
) {
  require entry.offered == entry.stock and (month <= now or entry.pace == town.pace)
  claim entry.town(town.id, town, now) is some(saved)
    and available_in(saved, parcels, month) == available_in(town, parcels, month)
}
