import ./examples { lengths, month, phased_oak, year_long }

test "the stages follow one another, and the lots are ready after the last" {
  schedule = year_long()
  expect schedule.step_in(month("2026-11")) is none
  expect schedule.step_in(month("2027-03")) == some(:stage(:investigation))
  expect schedule.step_in(month("2027-04")) == some(:stage(:permits))
  expect schedule.step_in(month("2027-11")) == some(:phase(0))
  expect schedule.step_in(month("2027-12")) is none
  expect schedule.ready() == month("2027-12")
}

test "work is paid for at the end of each month" {
  spent = ["2026-12", "2027-01", "2027-03", "2027-05", "2030-01"].map(
    text => year_long().spent_before(month(text))
  )
  expect spent == [0, 1_000, 21_000, 51_000, 716_000]
}

test "a parcel that hasn't begun moves whole, but not into the past" {
  var schedule = year_long("2027-06")
  schedule.shift(2, month("2027-03"))
  expect schedule == year_long("2027-08")
  schedule.shift(-20, month("2027-03"))
  expect schedule == year_long("2027-03")
}

test "a delay lengthens the stage that's under way, and costs no more" {
  var schedule = year_long()
  schedule.shift(4, month("2027-03"))
  expect lengths(schedule) == [1, 7, 4, 1, 3]
  expect schedule.spent_before(month("2027-03")) == 21_000
  expect schedule.spent_before(month("2027-08")) == 31_000
}

test "a stage can be hurried to end with this month, and then pays the rest of its cost" {
  var schedule = year_long()
  schedule.shift(-9, month("2027-05"))
  expect schedule.end_of(:permits) == month("2027-06")
  expect schedule.spent_before(month("2027-06")) == 111_000
}

test "what's over can't be moved" {
  var schedule = year_long()
  schedule.stretch(:stage(:investigation), 2, month("2027-04"))
  schedule.shift(2, month("2027-12"))
  expect schedule == year_long()
}

test "a stage lasts from 1 to 120 months, and nothing starts after 2099" {
  var schedule = year_long("2027-06")
  schedule.stretch(:stage(:permits), 500, month("2027-03"))
  schedule.stretch(:phase(0), -500, month("2027-03"))
  schedule.shift(5_000, month("2027-03"))
  expect lengths(schedule) == [1, 3, 120, 1, 1]
  expect schedule.start == month("2099-12")
}

test "each phase follows its wait, in which nothing is paid" {
  (text, step, spent) = each(
    ("2027-08", some(Step.phase(0)), 1_116_000),
    ("2027-09", some(Step.wait(1)), 1_316_000),
    ("2027-11", some(Step.wait(1)), 1_316_000),
    ("2027-12", some(Step.phase(1)), 1_316_000),
    ("2028-01", some(Step.phase(1)), 1_516_000),
    ("2028-04", some(Step.wait(2)), 2_116_000),
    ("2028-10", some(Step.phase(2)), 2_516_000),
    ("2028-11", none, 2_616_000),
  )

  schedule = phased_oak().schedule
  expect (schedule.step_in(month(text)), schedule.spent_before(month(text))) == (step, spent)
}

test "a drag changes the first phase's length, and a later one's wait and then its length" {
  (now, expected) = each(
    ("2027-03", [8, 3, 4, 2, 5]),
    ("2027-08", [8, 3, 4, 2, 5]),
    ("2027-09", [6, 5, 4, 2, 5]),
    ("2027-12", [6, 5, 4, 2, 5]),
    ("2028-01", [6, 3, 6, 2, 5]),
    ("2028-04", [6, 3, 4, 4, 5]),
    ("2028-10", [6, 3, 4, 2, 7]),
    ("2028-11", [6, 3, 4, 2, 5]),
  )

  var schedule = phased_oak().schedule
  schedule.shift(2, month(now))
  expect lengths(schedule)[4..] == expected
}

test "a wait lasts from 0 to 120 months, and moves until a month of its phase is over" {
  (now, months, wait) = each(
    ("2027-01", -500, 0),
    ("2027-01", 500, 120),
    ("2027-10", -500, 1),
    ("2027-12", -1, 3),
    ("2027-12", 1, 4),
    ("2028-01", 1, 3),
  )

  var schedule = phased_oak().schedule
  schedule.stretch(:wait(1), months, month(now))
  expect lengths(schedule)[4..] == [6, wait, 4, 2, 5]
}

test "a step that the schedule doesn't have isn't moved" {
  var schedule = phased_oak().schedule
  schedule.stretch(each(Step.wait(0), Step.wait(3), Step.phase(3)), 1, month("2027-01"))
  expect schedule == phased_oak().schedule
}
