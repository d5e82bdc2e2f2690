const daily = Line { strips: 16, set_hours: 12, sundays_off: false }
const resting = Line { ..daily, sundays_off: true }
const friday = 4
const saturday = 5
const sunday = 6
const next_monday = 7

test "the line moves a strip each set, and then begins again" {
  expect daily.arrival(friday, 0, 0) == friday * 24 + 6
  expect daily.arrival(friday, 15, 0) == (friday + 7) * 24 + 18
  expect daily.arrival(friday, 0, 1) == (friday + 8) * 24 + 6
}

test "a Sunday off puts every later move back by a day" {
  expect resting.arrival(friday, 3, 0) == saturday * 24 + 18
  expect resting.arrival(friday, 4, 0) == next_monday * 24 + 6
  expect resting.arrival(friday, 0, 1) == (friday + 10) * 24 + 6
}

test "a start on a Sunday off waits for Monday" {
  expect resting.arrival(sunday, 0, 0) == next_monday * 24 + 6
}

test "counting back skips a Sunday off" {
  expect resting.hour_at(resting.line_hour_by(sunday * 24 + 10)) == saturday * 24 + 23
  expect resting.last_morning_by(next_monday * 24 + 6) == next_monday
  expect resting.last_morning_by(next_monday * 24 + 5) == saturday
  expect daily.last_morning_by(next_monday * 24 + 5) == sunday
}

test "a set isn't over until its move is due, which a Sunday off delays" {
  expect [friday - 1, friday, saturday, sunday].map(day => daily.sets_by(friday, day))
    == [0, 0, 2, 4]
  expect [saturday, sunday, next_monday].map(day => resting.sets_by(friday, day)) == [2, 3, 4]
  expect [0, 8, 9].map(days => daily.rounds_by(friday, friday + days)) == [0, 1, 2]
}
