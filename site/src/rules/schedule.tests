import ./examples { month, year_long }

test "the stages follow one another, and the lots are ready after the last" {
  schedule = year_long()
  expect schedule.stage_in(month("2026-11")) is none
  expect schedule.stage_in(month("2027-03")) == some(:investigation)
  expect schedule.stage_in(month("2027-04")) == some(:permits)
  expect schedule.stage_in(month("2027-11")) == some(:site_work)
  expect schedule.stage_in(month("2027-12")) is none
  expect schedule.ready() == month("2027-12")
}

test "work is paid for at the end of each month" {
  spent = ["2026-12", "2027-01", "2027-03", "2027-05", "2030-01"].map(
    text => year_long().spent_before(month(text))
  )
  expect spent == [0, 1_000, 21_000, 51_000, 716_000]
}

test "a parcel that hasn't begun moves whole, but not into the past" {
  var schedule = year_long("2027-06")
  schedule.shift(2, month("2027-03"))
  expect schedule == year_long("2027-08")
  schedule.shift(-20, month("2027-03"))
  expect schedule == year_long("2027-03")
}

test "a delay lengthens the stage that's under way, and costs no more" {
  var schedule = year_long()
  schedule.shift(4, month("2027-03"))
  expect schedule.phases.map(phase => phase.months) == [1, 7, 4, 1, 3]
  expect schedule.spent_before(month("2027-03")) == 21_000
  expect schedule.spent_before(month("2027-08")) == 31_000
}

test "a stage can be hurried to end with this month, and then pays the rest of its cost" {
  var schedule = year_long()
  schedule.shift(-9, month("2027-05"))
  expect schedule.end_of(:permits) == month("2027-06")
  expect schedule.spent_before(month("2027-06")) == 111_000
}

test "what's over can't be moved" {
  var schedule = year_long()
  schedule.stretch(:investigation, 2, month("2027-04"))
  schedule.shift(2, month("2027-12"))
  expect schedule == year_long()
}

test "a stage lasts from 1 to 120 months, and nothing starts after 2099" {
  var schedule = year_long("2027-06")
  schedule.stretch(:permits, 500, month("2027-03"))
  schedule.stretch(:site_work, -500, month("2027-03"))
  schedule.shift(5_000, month("2027-03"))
  expect schedule.phases.map(phase => phase.months) == [1, 3, 120, 1, 1]
  expect schedule.start == month("2099-12")
}
