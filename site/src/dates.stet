// Writes a date for its box or a link, and reads one back or says why it's refused.
import time
import ./calendar
import ./digits { Digits }
import ./field { Input }

// Any sooner year is taken to be half typed.
pub const first_full_year = 1000

// `written` and `is_half_typed` are what the browser tells of its box. `written` is a date such as
// "2027-06-07", or is empty if the box has no real date.
pub data Typed { written: Text, is_half_typed: Bool = false, digits: Digits = Digits {} }

pub type Refusal = no_such_day | short_year | out_of_range

pub fn Refusal.message(self, input: Input) -> Text {
  match self {
    :no_such_day => "That date is unfinished, or there's no such day."
    :short_year => "Enter the year in full."
    :out_of_range => {
      first_year = max(first_full_year, calendar.to_date(input.least).year)
      "Enter a year from {first_year} to {calendar.to_date(input.most).year}."
    }
  }
}

pub fn write(day: Int?, if_empty: Str) -> Text {
  if day is some(it) { calendar.to_date(it).text() } else { if_empty }
}

// Returns none for no cutting, and fails with a Refusal.
pub fn read(input: Input, typed: Typed) -> Int? {
  // Nothing clears a date but emptying the cutting's whole box.
  spec is_cleared =
    input == :cutting and typed.written == "" and not typed.is_half_typed and typed.digits.row == ""
  claim if is_cleared { succeeds and result is none }

  // Otherwise it's the very day that's in the box, if she could have meant that, or it's refused.
  claim if not is_cleared {
    if time.Date.parse(typed.written) is some(date)
        and date.year >= 1000
        and input.allows(calendar.from_date(date))
        and typed.digits.are_in(date) {
      succeeds and result == calendar.from_date(date)
    } else {
      fails
    }
  }

  if input == :cutting and typed.is_blank() { return none }
  date = allowed_date(input, typed.written)
  if not typed.digits.are_in(date) { fail Refusal.no_such_day }
  calendar.from_date(date)
}

// A lone 0 isn't yet in the box, as the browser tells it.
fn Typed.is_blank(self) -> Bool { @written == "" and not @is_half_typed and @digits.row == "" }

// For a link's date, which wasn't typed. Returns none if it's refused, for whatever reason.
pub fn read_day(input: Input, written: Str) -> Int? {
  date = allowed_date(input, written) catch _ { return none }
  calendar.from_date(date)
}

fn allowed_date(input: Input, written: Str) -> time.Date {
  // The only dates in a box that don't parse are those after the year 9999.
  date = time.Date.parse(written)
    else fail if written == "" { Refusal.no_such_day } else { Refusal.out_of_range }
  if date.year < first_full_year { fail Refusal.short_year }
  if not input.allows(calendar.from_date(date)) { fail Refusal.out_of_range }
  date
}
