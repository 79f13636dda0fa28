import ./examples { orchard, phased_board, two_towns }

test "putting a parcel again replaces it" {
  var board = two_towns()
  board.put_parcel(orchard(lots: 7, town_id: 2))
  expect board.parcels.map(it => (it.town_id, it.schedule.lots())) == [(2, 7), (1, 150)]
}

test "a parcel needs a town, and goes when its town does" {
  var board = two_towns()
  board.remove_town(1)
  expect not board.put_parcel(orchard())
  expect board.parcels.is_empty() and board.towns.map(it => it.name) == ["Birch"]
}

test "a board reads back as it was saved" {
  expect json.try_decode<Board>(json.encode(two_towns())) == two_towns()
}

test "saved text that breaks a rule isn't read" {
  (good, bad) = each(
    (`"id":2,"town_id"`, `"id":1,"town_id"`),
    (`"id":2,"name"`, `"id":1,"name"`),
    (`"town_id":1`, `"town_id":9`),
    (`"price":2000000`, `"price":1`),
    ("2027-02-10", "2026-02-10"),
  )

  expect json.try_decode<Board>(json.encode(two_towns()).replace(good, bad)) is none
}

test "a board whose phases are outside the limits isn't read" {
  (good, bad, is_read) = each(
    (`"wait":3`, `"wait":120`, true),
    (`"wait":3`, `"wait":121`, false),
    (`"wait":3`, `"wait":-1`, false),
    (`"wait":0`, `"wait":1`, false),
    (`"lots":30`, `"lots":0`, false),
    (`"lots":30`, `"lots":99940`, true),
    (`"lots":30`, `"lots":99941`, false),
    (`"months":5`, `"months":0`, false),
    (`"months":5`, `"months":121`, false),
    (`"cost":500000`, `"cost":10000000001`, false),
    (`"id":2,"wait"`, `"id":1,"wait"`, false),
  )

  text = json.encode(phased_board())
  expect text.contains(good)
  expect (json.try_decode<Board>(text.replace(good, bad)) is not none) == is_read
}

test "a board is read only if each parcel has 1 to 8 phases" {
  count = each(0, 1, 8, 9)
  phase = `{"id":0,"wait":0,"lots":40,"work":{"planned":3,"months":3,"cost":600000}}`
  phases = List.filled_by(count, id => phase.replace(`"id":0`, `"id":` + "{id}"))
  text = json.encode(phased_board(oak: orchard())).replace(phase, phases.join(","))
  expect json.try_decode<Board>(text).map(it => it.parcels[0].schedule.lots())
    == if count is 1 | 8 { some(40 * count) } else { none }
}

test "any board reads back as it was saved" (towns: List<Town>, parcels: List<Parcel>) {
  var board = Board()
  for town in towns { board.put_town(town) }
  for i, parcel in parcels {
    town = towns.get(i % max(1, towns.size)) else break
    board.put_parcel(Parcel { ..parcel, town_id: town.id })
  }

  expect json.try_decode<Board>(json.encode(board)) == board
}
