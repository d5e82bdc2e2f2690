import ./calendar
import ./planner

// March 1, 2027, on which the page tests open too.
pub const monday = 20_881

const hundredth_inch = inch / 100 * drops_per_micrometer

expect [first_day, monday, last_day].map(day => "{calendar.to_date(day)}")
  == ["2000-01-01", "2027-03-01", "2099-12-31"]

expect [first_date, last_date].map(day => "{calendar.to_date(day)}") == ["0000-01-01", "9999-12-31"]

test "the example's water comes out exactly as it does by hand" {
  model = example(monday).model()
  expect model.capacity == 800 * hundredth_inch
  expect model.stress_line == 360 * hundredth_inch
  expect model.starting_water == 760 * hundredth_inch
  expect model.hourly_use == hundredth_inch
  expect model.set_water == 264 * hundredth_inch
}

test "the example can wait nine days, and a Sunday off costs it one or two" {
  today = monday + each(0..7)
  expect planner.latest_start(example(today).model()) == today + 9
  resting = planner.latest_start(Field { ..example(today), sundays_off: true }.model())
  expect resting == today + 8 or resting == today + 7
}

test "an input stops at its limits" (input: Input) {
  expect example(monday).changed(input, input.most + 1).get(input) == input.most
  expect example(monday).changed(input, input.least - 1).get(input) == input.least
}

test "what's read from an input can be put back, even if it's an empty cutting" (
  dials: Dials,
  input: Input,
) {
  (other, plain) = (dialed(dials, false), example(monday))
  expect other.changed(input, plain.get(input)).get(input) == plain.get(input)
}

pub type Dials = [u16; 13]

// Any field that can be entered, with each input somewhere between its limits.
pub fn dialed(dials: Dials, sundays_off: Bool) -> Field {
  var entered = Field { ..example(monday), sundays_off }
  for index, input in Input.all {
    entered = entered.changed(
      input,
      input.least + Int(dials[index]) * 7919 % (input.most - input.least + 1),
    )
  }

  entered
}

// June 7, 2027.
pub const june_monday = monday + 14 * 7

pub fn cut(entered: Field, days_after_check: Int) -> Field {
  entered.changed(:cutting, entered.checked_on + days_after_check)
}
