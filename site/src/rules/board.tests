import ./examples { orchard, two_towns }

test "putting a parcel again replaces it" {
  var board = two_towns()
  board.put_parcel(orchard(lots: 7, town_id: 2))
  expect board.parcels.map(it => (it.town_id, it.lots)) == [(2, 7), (1, 150)]
}

test "a parcel needs a town, and goes when its town does" {
  var board = two_towns()
  board.remove_town(1)
  expect not board.put_parcel(orchard())
  expect board.parcels.is_empty() and board.towns.map(it => it.name) == ["Birch"]
}

test "a board reads back as it was saved" {
  expect json.try_decode<Board>(json.encode(two_towns())) == two_towns()
}

test "saved text that breaks a rule isn't read" {
  (good, bad) = each(
    (`"id":2,"town_id"`, `"id":1,"town_id"`),
    (`"id":2,"name"`, `"id":1,"name"`),
    (`"town_id":1`, `"town_id":9`),
    (`"price":2000000`, `"price":1`),
    ("2027-02-10", "2026-02-10"),
  )

  expect json.try_decode<Board>(json.encode(two_towns()).replace(good, bad)) is none
}

test "any board reads back as it was saved" (towns: List<Town>, parcels: List<Parcel>) {
  var board = Board()
  for town in towns { board.put_town(town) }
  for i, parcel in parcels {
    town = towns.get(i % max(1, towns.size)) else break
    board.put_parcel(Parcel { ..parcel, town_id: town.id })
  }

  expect json.try_decode<Board>(json.encode(board)) == board
}
