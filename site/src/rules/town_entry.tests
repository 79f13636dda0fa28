import ./board { Board }
import ./examples { day, month, orchard }
import ./supply { outlook }

type Few = Int where 0 <= it <= 12
type ParcelId = Int where 0 <= it <= 1

// A field that's none is left as the form offered it. Months are numbered from March 2027.
type Step =
  | next_month
  | save_town(pace: Few?, lots: Few?)
  | put_parcel(id: ParcelId, ready: Few, is_abandoned: Bool)
  | remove_parcel(ParcelId)

// The rules in the owner's words. `paces` has one for each month so far, and `ready` has the month
// of each parcel that supplies lots.
type Model { paces: List<Int> = [5], count: Int = 20, counted: Int = 0, ready: List<Int?> = [1, 3] }

fn Model.now(self) -> Int { @paces.size - 1 }

fn Model.lots_in(self, wanted: Int) -> Int {
  var lots = @count
  for past in @counted..wanted {
    lots = max(0, lots - @paces[min(past, @now())]) + 40 * @ready.count(it => it == past + 1)
  }

  lots
}

fn Model.take_step(edit self, step: Step) {
  now = @now()
  match step {
    :next_month => @paces.push(@paces[now])
    :save_town(pace, lots) => {
      if lots is some(count) and count != @lots_in(now) {
        @count = count
        @counted = now
      }

      if pace is some(homes) { @paces[now] = homes }
    }
    :put_parcel(id, ready, is_abandoned) => @ready[id] = if is_abandoned { none } else { ready }
    :remove_parcel(id) => @ready[id] = none
  }
}

fn parcel_ready_in(ready: Int, id: Int) -> Parcel {
  var parcel = orchard("2026-03", id: id)
  parcel.schedule.start += ready
  parcel
}

fn alder(board: Board) -> Town { board.town(1) else panic("the town has gone") }

fn save(edit board: Board, entry: TownEntry, now: EnteredMonth) {
  board.put_town(entry.town(1, board.town(1), now) else panic("the count was refused"))
}

test "the projection agrees with a plain model, whatever the order of edits" (steps: List<Step>) {
  var board = Board(), model = Model {}, now = month("2027-03")
  save(edit board, TownEntry { name: "Alder", pace: 5, stock: 20, offered: none }, now)
  board.put_parcel(parcel_ready_in(1, 0))
  board.put_parcel(parcel_ready_in(3, 1))
  for step in steps {
    match step {
      :next_month => now += 1
      :save_town(pace, lots) => {
        town = alder(board)
        offered = town.lots_in(board.parcels, now)
        entry = TownEntry {
          name: "Alder",
          pace: pace else town.pace,
          stock: lots else offered,
          offered,
        }

        save(edit board, entry, now)
      }
      :put_parcel(id, ready, is_abandoned) => {
        abandoned_on = if is_abandoned { some(day("2027-02-01")) } else { none }
        board.put_parcel(Parcel { ..parcel_ready_in(ready, id), abandoned_on })
      }
      :remove_parcel(id) => board.remove_parcel(id)
    }

    model.take_step(step)
    expect outlook(alder(board), board.parcels, now, now + 14).map(it => it.available)
      == List.filled_by(14, ahead => model.lots_in(model.now() + ahead))
  }
}
