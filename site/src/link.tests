pub const first_plan = "units=in&storage=2.00&moisture=95&checked=2027-06-07&roots=4.00&use=0.24"
  + "&usable=55&cutting=none&dry=4&rate=0.32&reaches=75&hours=12&move=60&strips=16&sundays=work"

pub const metric_plan = "units=mm&storage=150&moisture=90&checked=2027-06-07&roots=1.20&use=5.5"
  + "&usable=50&cutting=2027-07-02&dry=3&rate=9.0&reaches=70&hours=12&move=45&strips=14&sundays=off"

const example = Plan { entered: field.example(field.june_monday), shown_in: :us }

const metric = Plan {
  entered: Field {
    storage: 900,
    fullness: 90,
    checked_on: field.june_monday,
    root_depth: 1_200_000,
    daily_use: 5500,
    allowance: 50,
    cutting: field.june_monday + 25,
    dry_days: 3,
    rate: 9000,
    efficiency: 70,
    set_hours: 12,
    move_minutes: 45,
    strips: 14,
    sundays_off: true,
  },
  shown_in: :metric,
}

test "a plan is written as its boxes show it" {
  expect example.text() == first_plan
  expect metric.text() == metric_plan
}
