// The last digits that she typed in a row in a date's box. A browser turns a month of 13 into 12,
// or a day of 00 into 01, and doesn't say so. These are how the page can tell.
import time

// `has_moved` is true once she has gone to another part of the date.
pub data Digits { row: Text = "", has_moved: Bool = false }

// The box passes over a "/". An erasure or an arrow, whose key has a longer name, ends the row.
pub fn Digits.note_key(edit self, key: Str) {
  if @has_moved or key.size > 1 { @row = "" }
  if key[0].is_digit() { @row += key }
  @has_moved = false
}

// The row still counts, since she may only be leaving the box.
pub fn Digits.note_move(edit self) { @has_moved = true }

// A change that follows a move, with no key between them, was picked and not typed.
pub fn Digits.note_change(edit self) {
  if @has_moved { @row = "" }
}

// The browser's language sets the order of a date's parts, so any order will do.
pub fn Digits.are_in(self, date: time.Date) -> Bool {
  year = date.year.zero_pad(4)
  [1, 2].any(month_width => [1, 2].any(day_width => {
    (month, day) = (date.month.zero_pad(month_width), date.day.zero_pad(day_width))
    "{month}{day}{year} {day}{month}{year} {year}{month}{day}".contains(@row)
  }))
}
