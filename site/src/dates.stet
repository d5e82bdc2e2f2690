// Reads the date in a box, or says why it's refused.
import time
import ./calendar
import ./field { Input }

// Any sooner year is taken to be half typed.
pub const first_full_year = 1000

// What a browser tells of its date box. `written` is a date such as "2027-06-07", or is empty if
// the box has no real date. `digits` are the last that she typed in a row.
pub data Typed { written: Text, is_blank: Bool, digits: Text }

// A date as its box and a link both have it, such as "2027-06-07".
pub fn write(day: Int?, if_empty: Str) -> Text {
  if day is some(it) { calendar.to_date(it).text() } else { if_empty }
}

pub fn read_day(input: Input, written: Str) -> Int? {
  date = try time.Date.parse(written)
  day = calendar.from_date(date)
  if date.year >= first_full_year and input.allows(day) { day } else { none }
}

// An emptied cutting is taken, as none.
pub type Outcome = taken(day: Int?) | refused

pub fn read(input: Input, typed: Typed) -> Outcome {
  // Nothing clears a date but emptying the cutting's whole box.
  claim (result == :taken(none)) == (input == :cutting and typed.is_blank)

  // Otherwise it's the very day that's in the box, if she could have meant that, or it's refused.
  claim if not (input == :cutting and typed.is_blank) {
    if time.Date.parse(typed.written) is some(date)
        and date.year >= 1000
        and input.allows(calendar.from_date(date))
        and has_digits(date, typed.digits) {
      result == :taken(calendar.from_date(date))
    } else {
      result is :refused
    }
  }

  if input == :cutting and typed.is_blank { return :taken(none) }
  date = time.Date.parse(typed.written) else return :refused
  day = read_day(input, typed.written) else return :refused
  if has_digits(date, typed.digits) { :taken(day) } else { :refused }
}

// A browser turns a month of 13 into 12, or a day of 00 into 01, and doesn't say so. Its language
// sets the order of the parts.
fn has_digits(date: time.Date, digits: Str) -> Bool {
  year = date.year.zero_pad(4)
  [1, 2].any(month_width => [1, 2].any(day_width => {
    (month, day) = (date.month.zero_pad(month_width), date.day.zero_pad(day_width))
    "{month}{day}{year} {day}{month}{year} {year}{month}{day}".contains(digits)
  }))
}

// What she's told when `read` refuses what she typed.
pub fn refusal(input: Input, typed: Typed) -> Text {
  if typed.written.is_empty() or read_day(input, typed.written) is not none {
    return "That date is unfinished, or there's no such day."
  }

  if time.Date.parse(typed.written) is some(date) and date.year < first_full_year {
    return "Enter the year in full."
  }

  first_year = max(first_full_year, calendar.to_date(input.least).year)
  "Enter a year from {first_year} to {calendar.to_date(input.most).year}."
}
