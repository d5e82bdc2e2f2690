import ./field { Input }

// The deepest soil has five years' water, so a start can be that long after the last soil check.
test "every day from 2000 to 2105 has the name that counting through the calendar gives it" {
  day_names = "Saturday Sunday Monday Tuesday Wednesday Thursday Friday".words().list()
  month_names = ("January February March April May June July August September October November December").words()
    .list()
  var passed = 0
  for year in 2000..=2105 {
    february = if year % 4 == 0 and year != 2100 { 29 } else { 28 }
    for month, length in [31, february, 31, 30, 31, 30, 31, 31, 30, 31, 30, 31] {
      for date in 1..=length {
        day = Input.checked_on.least + passed
        (weekday, name) = (day_names[passed % 7], month_names[month])
        expect long_day(day) == "{weekday}, {name} {date}"
        expect short_day(day) == "{weekday[..3]}, {name[..3]} {date}"
        expect to_date(day).year == year and from_date(to_date(day)) == day
        passed += 1
      }
    }
  }
}
