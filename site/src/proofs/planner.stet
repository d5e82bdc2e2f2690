part of planner

// The hours that one cycle of rounds takes.
spec fn cycle_hours(model: Model) -> Int {
  (if model.line.sundays_off { 168 } else { 144 }) * (model.line.strips * model.line.set_hours)
}

// What the crop wants from the start of the calendar until a visit.
spec fn use_until(model: Model, start: Int, strip: Int, round: Int) -> Int {
  model.hourly_use * visit_hour(model.line, start, strip, round)
}

pub proof fn next_round(model: Model, start: Int, strip: Int, round: Int) {
  require model.cutting is none
  require round >= 0

  spec watered = min(water_on_arrival(model, start, strip, round) + model.set_water, model.capacity)
  spec used = use_until(model, start, strip, round + 1) - use_until(model, start, strip, round)
  claim water_on_arrival(model, start, strip, round + 1) == max(0, watered - used)
}

proof fn timetable_repeats(model: Model, start: Int, strip: Int, round: Int) {
  claim use_until(model, start, strip, round + cycle)
    == use_until(model, start, strip, round) + model.hourly_use * cycle_hours(model)
}

// A start after the day that the countback gives is too late for the last strip's first visit.
proof fn too_late(model: Model, day: Int) {
  require day > count_back(model).last_day
    and day >= model.checked_on
    and not lasts_unwatered(model)
  claim not is_safe(model, day)

  // The line sets out too late, and so it arrives too late.
  prove visit_hour(model.line, day, 0, 0) > count_back(model).leave_by

  spec last_move = model.line.line_hour_by(count_back(model).runs_short_at)
  spec arrives = first_move(model, day) + model.line.trip_hours()
  prove arrives > last_move
  prove on_calendar(model, arrives) >= on_calendar(model, last_move + 1)
  prove visit_hour(model.line, day, model.line.strips - 1, 0) > count_back(model).runs_short_at
}

pub proof fn sunday_is_monday(model: Model, day: Int) {
  claim if model.line.sundays_off and day.floor_mod(7) == 6 {
    is_safe(model, day) == is_safe(model, day + 1)
  }

  if model.line.sundays_off and day.floor_mod(7) == 6 {
    prove every strip: Int, round: Int {
      water_on_arrival(model, day, strip, round) == water_on_arrival(model, day + 1, strip, round)
    } by {
      same_water(model, day, strip, round)
    }
  }
}

proof fn same_water(model: Model, sunday: Int, strip: Int, round: Int) {
  require model.line.sundays_off and sunday.floor_mod(7) == 6
  claim water_on_arrival(model, sunday, strip, round)
    == water_on_arrival(model, sunday + 1, strip, round)

  if round > 0 { same_water(model, sunday, strip, round - 1) }
}

pub proof fn safe_line_keeps_pace(model: Model, start: Int) {
  require model.cutting is none
  require is_safe(model, start)
  claim cycle * model.set_water >= model.hourly_use * cycle_hours(model)

  if cycle * model.set_water < model.hourly_use * cycle_hours(model) { falls_behind(model, start) }
}

// If the sets don't keep pace, the first strip loses at least a drop in each cycle.
proof fn falls_behind(model: Model, start: Int) {
  require model.cutting is none
  require cycle * model.set_water < model.hourly_use * cycle_hours(model)
  claim not is_safe(model, start)

  if is_safe(model, start) { loses_each_cycle(model, start, model.capacity + 1) }
}

proof fn loses_each_cycle(model: Model, start: Int, cycles: Int) {
  require model.cutting is none
  require cycle * model.set_water < model.hourly_use * cycle_hours(model)
  require 0 <= cycles <= model.capacity + 1 and is_safe(model, start)
  claim water_on_arrival(model, start, 0, cycles * cycle) <= model.capacity - cycles

  if cycles > 0 {
    loses_each_cycle(model, start, cycles - 1)
    gains_at_most(model, start, (cycles - 1) * cycle, cycle)
    timetable_repeats(model, start, 0, (cycles - 1) * cycle)
  }
}

// A strip that never dries out gains no more than its sets less the crop's use.
proof fn gains_at_most(model: Model, start: Int, from: Int, rounds: Int) {
  require model.cutting is none
  require from >= 0 and 0 <= rounds <= Int.max_value() - from and is_safe(model, start)

  spec used = use_until(model, start, 0, from + rounds) - use_until(model, start, 0, from)
  claim water_on_arrival(model, start, 0, from + rounds)
    <= water_on_arrival(model, start, 0, from) + rounds * model.set_water - used

  if rounds > 0 { gains_at_most(model, start, from, rounds - 1) }
}

pub proof fn safe_for_ever(model: Model, start: Int) {
  require model.cutting is none
  require cycle * model.set_water >= model.hourly_use * cycle_hours(model)
  require every strip in 0..model.line.strips {
    every round in 0..rounds_to_check {
      water_on_arrival(model, start, strip, round) >= model.stress_line
    }
  }

  claim is_safe(model, start)

  prove every strip: Int, round: Int {
    if 0 <= strip < model.line.strips and round >= 0 {
      water_on_arrival(model, start, strip, round) >= model.stress_line
    }
  } by {
    strip_lasts(model, start, strip, round)
  }
}

proof fn strip_lasts(model: Model, start: Int, strip: Int, round: Int) {
  require model.cutting is none
  require round >= 0 and cycle * model.set_water >= model.hourly_use * cycle_hours(model)
  require every early in 0..rounds_to_check {
    water_on_arrival(model, start, strip, early) >= model.stress_line
  }

  claim water_on_arrival(model, start, strip, round) >= model.stress_line

  if round >= rounds_to_check {
    strip_lasts(model, start, strip, round - cycle)
    no_drier_next_cycle(model, start, strip, round - cycle)
  }
}

// After the first cycle, a strip is never drier than it was a cycle before.
proof fn no_drier_next_cycle(model: Model, start: Int, strip: Int, round: Int) {
  require model.cutting is none
  require round >= cycle and cycle * model.set_water >= model.hourly_use * cycle_hours(model)
  claim water_on_arrival(model, start, strip, round + cycle)
    >= water_on_arrival(model, start, strip, round)

  timetable_repeats(model, start, strip, round)
  if round == cycle {
    second_cycle(model, start, strip, round)
  } else {
    no_drier_next_cycle(model, start, strip, round - 1)
    timetable_repeats(model, start, strip, round - 1)
  }
}

// In the second cycle, a strip keeps all its water until it's filled to the brim, and from then on
// it's as wet as it was in the first.
proof fn second_cycle(model: Model, start: Int, strip: Int, round: Int) {
  require model.cutting is none
  require round >= 0

  spec used = use_until(model, start, strip, round + cycle) - use_until(model, start, strip, cycle)
  spec undrained = water_on_arrival(model, start, strip, cycle) + round * model.set_water - used
  claim water_on_arrival(model, start, strip, round + cycle)
    >= min(water_on_arrival(model, start, strip, round), undrained)

  if round > 0 {
    second_cycle(model, start, strip, round - 1)
    next_round(model, start, strip, round - 1)
    timetable_repeats(model, start, strip, round - 1)
    timetable_repeats(model, start, strip, round)
  }
}
