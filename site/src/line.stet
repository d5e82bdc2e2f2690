// The sprinkler line's timetable.
//
// Days and hours are counted from midnight at the start of a Monday long ago. A "line hour" is
// counted on a clock that stops for Sundays off, so that on it the moves are evenly spaced.

// The hour of the day at which the soil is checked and the line is started.
pub const morning_hour = 6
pub const week_hours = 7 * 24
pub const six_day_week_hours = 6 * 24

pub type Positive = Int where it > 0

// Strips and rounds are numbered from 0. After the last strip, the line goes back to the first.
pub data Line { strips: Positive, set_hours: Positive, sundays_off: Bool }

pub fn morning_of(day: Int) -> Int { day * 24 + morning_hour }

pub fn day_of(hour: Int) -> Int { hour.floor_div(24) }

pub fn Line.works_on(self, day: Int) -> Bool { not @sundays_off or day.floor_mod(7) != 6 }

// The line hours from the first strip to the last.
pub fn Line.trip_hours(self) -> Int { (@strips - 1) * @set_hours }

// The line hours from one visit to a strip until the next.
pub fn Line.round_hours(self) -> Int { @strips * @set_hours }

// The hour of the calendar on which a line hour falls.
pub fn Line.hour_at(self, line_hour: Int) -> Int {
  // Nobody is sent out to move the line on a Sunday off.
  claim if @sundays_off { result.floor_mod(7 * 24) < 6 * 24 }

  if @sundays_off { line_hour + 24 * line_hour.floor_div(six_day_week_hours) } else { line_hour }
}

// The last line hour that isn't after `hour`. During a Sunday off, that's Saturday's last.
pub fn Line.line_hour_by(self, hour: Int) -> Int {
  spec rest = if @sundays_off { 24 } else { 0 }
  claim result + rest * result.floor_div(144) <= hour
  claim result + 1 + rest * (result + 1).floor_div(144) > hour

  if not @sundays_off { return hour }
  weeks = hour.floor_div(week_hours)
  weeks * six_day_week_hours + min(hour.floor_mod(week_hours), six_day_week_hours - 1)
}

// The line hour of a start on `day`. A start on a Sunday off waits for Monday.
pub fn Line.start_hour(self, day: Int) -> Int {
  morning_of(if @sundays_off { day - day.floor_div(7) } else { day })
}

// The hour at which the line reaches a strip, if it was started on the day `start`.
pub fn Line.arrival(self, start: Int, strip: Int, round: Int) -> Int {
  @hour_at(@start_hour(start) + strip * @set_hours + round * @round_hours())
}

// How many sets are over by the morning of `day`, each with the move that ends it.
pub fn Line.sets_by(self, start: Int, day: Int) -> Size {
  max(0, @line_hour_by(morning_of(day)) - @start_hour(start)) / @set_hours
}

// How many of those sets a strip gets.
pub fn Line.sets_on(self, strip: Size, start: Int, day: Int) -> Size {
  require strip < @strips

  (@sets_by(start, day) - strip).ceil_div(@strips)
}

// How many rounds have one of those sets.
pub fn Line.rounds_by(self, start: Int, day: Int) -> Size { @sets_by(start, day).ceil_div(@strips) }

// The last working day whose morning isn't after `hour`.
pub fn Line.last_morning_by(self, hour: Int) -> Int {
  claim @works_on(result) and result * 24 + 6 <= hour

  day = day_of(hour - morning_hour)
  if @works_on(day) { day } else { day - 1 }
}
