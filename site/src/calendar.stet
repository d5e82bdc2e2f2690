// Puts names to the days and hours that line.stet counts.
import time
import ./line { day_of }

// Day 0 is the Monday before January 1, 1970.
const days_before_1970 = 3

const weekdays: List<Text> = [
  "Monday", "Tuesday", "Wednesday", "Thursday", "Friday", "Saturday", "Sunday",
]

const months: List<Text> = [
  "January", "February", "March", "April", "May", "June", "July", "August", "September", "October",
  "November", "December",
]

pub fn from_date(date: time.Date) -> Int { date.day_number() + days_before_1970 }

pub fn to_date(day: Int) -> time.Date { time.Date.from_day_number(day - days_before_1970) }

pub fn minute_of(at: Moment) -> Int { at.ms().floor_div(60_000) + days_before_1970 * 24 * 60 }

pub fn short_weekday(day: Int) -> Text { weekdays[day.floor_mod(7)].first_bytes(3) }

pub fn month_and_day(day: Int) -> Text {
  date = to_date(day)
  "{months[date.month - 1].first_bytes(3)} {date.day}"
}

pub fn short_day(day: Int) -> Text { "{short_weekday(day)}, {month_and_day(day)}" }

pub fn long_day(day: Int) -> Text {
  date = to_date(day)
  "{weekdays[day.floor_mod(7)]}, {months[date.month - 1]} {date.day}"
}

pub fn day_and_time(hour: Int) -> Text {
  half = if hour.floor_mod(24) < 12 { "am" } else { "pm" }
  "{short_day(day_of(hour))}, {(hour - 1).floor_mod(12) + 1} {half}"
}

pub fn days_and_hours(hours: Size) -> Text {
  days = (hours / 24).with_noun("day", "days")
  if hours % 24 == 0 { days } else if hours < 24 { "{hours} h" } else { "{days} {hours % 24} h" }
}

expect long_day(0) == "Monday, December 29"
expect to_date(3).text() == "1970-01-01" and from_date(to_date(20_000)) == 20_000
expect day_and_time(3 * 24) == "Thu, Jan 1, 12 am"
expect day_and_time(3 * 24 + 12) == "Thu, Jan 1, 12 pm"
expect day_and_time(6 * 24 + 23) == "Sun, Jan 4, 11 pm"

expect [0, 5, 24, 49].map(hours => days_and_hours(hours))
  == ["0 days", "5 h", "1 day", "2 days 1 h"]
