// Boards as earlier versions of the page saved them. They're written out, so that they stay so.
import json
import ../rules/board { Board }

// This is from before there were phases. Oak's offer is in June 2026, its investigation in July to
// September, its permits in October to January, its purchase in February 2027 and its site work in
// March to August.
pub const saved_board = `{"towns":[{"id":1,"name":"Alder","pace":5,"stock":20,"counted":24324}],`
  + `"parcels":[{"id":1,"town_id":1,"name":"Oak","lots":60,"schedule":{"start":24317,"phases":[`
  + `{"planned":1,"months":1,"cost":2000},{"planned":3,"months":3,"cost":24000},`
  + `{"planned":4,"months":4,"cost":80000},{"planned":1,"months":1,"cost":10000},`
  + `{"planned":6,"months":6,"cost":1200000}]},`
  + `"contract":{"price":2000000,"close_by":"2027-09-30","deposits":[`
  + `{"amount":50000,"due":"2026-06-15","nonrefundable_from":"2026-10-01"},`
  + `{"amount":100000,"due":"2026-12-01","nonrefundable_from":"2027-01-20"}]}}]}`

// This is from the first version. Alder had 20 lots in November 2026, and sells 5 a month. Oak's 60
// lots are ready in January 2027.
pub const november_board = `{"towns":[{"id":1,"name":"Alder","pace":5,"stock":20,"counted":24322}],`
  + `"parcels":[{"id":1,"town_id":1,"name":"Oak","lots":60,"schedule":{"start":24308,"phases":[`
  + `{"planned":1,"months":1,"cost":0},{"planned":3,"months":3,"cost":0},`
  + `{"planned":5,"months":5,"cost":0},{"planned":1,"months":1,"cost":0},`
  + `{"planned":6,"months":6,"cost":0}]},`
  + `"contract":{"price":0,"close_by":"2026-06-30","deposits":[]}}]}`

pub fn read_board(text: Str) -> Board {
  json.try_decode<Board>(text) else panic("the board can't be read")
}

pub fn one_phase_board() -> Board { read_board(saved_board) }
