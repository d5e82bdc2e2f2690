// The line's own hours, which leave out Sundays off, as the lemmas use them.
part of planner

// The line's hour at which it starts.
spec fn first_move(model: Model, start: Int) -> Int {
  (if model.line.sundays_off { start - start.floor_div(7) } else { start }) * 24 + 6
}

// The calendar's hour for one of the line's.
spec fn on_calendar(model: Model, line_hour: Int) -> Int {
  if model.line.sundays_off { line_hour + 24 * line_hour.floor_div(144) } else { line_hour }
}
