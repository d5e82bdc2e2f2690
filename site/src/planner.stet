// Finds the latest day to start, by working backward from the last strip.
import ./line { morning_of, six_day_week_hours }
import ./model { Cutting, Model, end_of_wait, is_made, visit_hour, water_on_arrival }

part proofs/timetable, proofs/planner, proofs/cutting

// This many rounds take a whole number of weeks, so the timetable then repeats.
const cycle = six_day_week_hours

// If the sets keep pace, a strip that lasts this many rounds lasts for ever.
pub const rounds_to_check = 2 * cycle

// With a cutting, these are the rounds that have a set, and one more that finds every strip at the
// cutting.
pub fn rounds_to_follow(model: Model, start: Int) -> Size {
  claim if model.cutting is not none {
    (every strip in 0..model.line.strips { not is_made(model, start, strip, result - 1) })
      and (result == 1 or is_made(model, start, 0, result - 2))
  }

  cutting = model.cutting else return rounds_to_check
  rounds = model.line.rounds_by(start, cutting.water_off())
  spec last_move = model.line.line_hour_by(morning_of(cutting.water_off()))
  spec sets = model.line.sets_by(start, cutting.water_off())
  prove every strip in 0..model.line.strips { not is_made(model, start, strip, rounds) } by {
    sets_are_counted(model, start, last_move, sets, strip, rounds)
  }

  proof sets_are_counted(model, start, last_move, sets, 0, max(0, rounds - 1))
  rounds + 1
}

// With a cutting, this is the round that finds every strip at the cutting.
pub fn last_round(model: Model, start: Int) -> Size {
  claim if model.cutting is not none {
    (every strip in 0..model.line.strips { not is_made(model, start, strip, result) })
      and (result == 0 or is_made(model, start, 0, result - 1))
  }

  rounds_to_follow(model, start) - 1
}

// No strip is ever below the stress line when the line reaches it, or when it's cut.
pub spec fn is_safe(model: Model, start: Int) -> Bool {
  every strip in 0..model.line.strips { strip_is_safe(model, start, strip) }
}

pub spec fn strip_is_safe(model: Model, start: Int, strip: Int) -> Bool {
  every round: Int {
    if round >= 0 {
      water_on_arrival(model, start, strip, round) >= model.stress_line
    }
  }
}

// Some day from the soil check on is safe to start on.
pub spec fn can_keep_up(model: Model) -> Bool {
  any day: Int { day >= model.checked_on and is_safe(model, day) }
}

// Some day from `earliest` on is safe to start on.
pub spec fn can_still_start(model: Model, earliest: Int) -> Bool {
  any day: Int {
    day >= model.checked_on and day >= earliest and is_safe(model, day)
  }
}

spec fn is_bad_day(model: Model, day: Int) -> Bool {
  day >= model.checked_on
    and not (model.line.sundays_off and day.floor_mod(7) == 6)
    and not is_safe(model, day)
}

// `bad_days` are the sooner days that aren't safe to start on.
pub type Verdict = needs_no_water | start(day: Int, bad_days: List<Int>) | cannot_keep_up

pub fn decide(model: Model) -> Verdict {
  claim (result is :needs_no_water) == lasts_unwatered(model)
  claim (result is :cannot_keep_up) == not can_keep_up(model)
  claim if result is :start(day, _) { latest_start(model) == day }

  // The days that are named are just the working days that aren't safe, in order.
  claim if result is :start(day, bad_days) and model.cutting is not none {
    every sooner: Int {
      bad_days.has(sooner) == (sooner < day and is_bad_day(model, sooner))
    }
  }

  claim if result is :start(_, bad_days) and model.cutting is none { bad_days.is_empty() }
  claim if result is :start(_, bad_days) {
    every at in 1..bad_days.size { bad_days[at - 1] < bad_days[at] }
  }

  proof no_water_is_safe(model)
  if lasts_unwatered(model) { return :needs_no_water }
  latest = latest_start(model) else return :cannot_keep_up

  // start_by.stet proves that only a cutting can make a sooner start unsafe.
  if model.cutting is none { return :start(latest, []) }
  var found = List<Int>()
  for sooner in model.checked_on..latest {
    if model.line.works_on(sooner) and not is_safe_start(model, sooner) { found.push(sooner) }
  }

  :start(latest, found)
}

pub fn lasts_unwatered(model: Model) -> Bool {
  claim result
    == (model.cutting is some(next)
      and model.starting_water - model.hourly_use * 24 * (next.day - model.checked_on)
        >= model.stress_line)

  model.cutting is some(cutting) and water_needed(model, cutting.day) <= 0
}

// How much more the hay wants by the morning of `day` than the soil can spare.
pub fn water_needed(model: Model, day: Int) -> Int {
  wanted = model.hourly_use * (morning_of(day) - morning_of(model.checked_on))
  wanted - (model.starting_water - model.stress_line)
}

// Returns none if the line can't keep up whenever it's started, or if it needn't be started at all.
pub fn latest_start(model: Model) -> Int? {
  claim (result is not none) == (can_keep_up(model) and not lasts_unwatered(model))
  claim if result is some(start) { start >= model.checked_on and is_safe(model, start) }
  claim if result is some(start) and model.line.sundays_off { start.floor_mod(7) != 6 }

  claim every day: Int {
    if day >= model.checked_on and is_safe(model, day) and not lasts_unwatered(model) {
      result is some(start) and day <= start
    }
  }

  if lasts_unwatered(model) { return none }
  if model.cutting is none and not keeps_pace(model) {
    prove every day: Int { not is_safe(model, day) } by { falls_behind(model, day) }
    return none
  }

  last = count_back(model).last_day
  prove every day: Int {
    if day > last and day >= model.checked_on { not is_safe(model, day) }
  } by {
    too_late(model, day)
  }

  // The first day that's tried is often the answer. But a strip that only just lasts the first
  // round may not last a longer one, with a Sunday off in it, or last until the cutting.
  var start = last
  while start >= model.checked_on {
    // Every later day has been ruled out, so the first safe day that's found is the latest.
    invariant every day: Int {
      if day > start and day >= model.checked_on { not is_safe(model, day) }
    }

    if model.line.works_on(start) and is_safe_start(model, start) { return start }
    proof sunday_is_monday(model, start)
    start -= 1
  }

  none
}

pub fn is_safe_start(model: Model, start: Int) -> Bool {
  require start >= model.checked_on
  claim result == is_safe(model, start)

  if model.cutting is none and not keeps_pace(model) {
    proof falls_behind(model, start)
    return false
  }

  rounds = rounds_to_follow(model, start)
  if model.first_shortfall(start, rounds) is not none { return false }
  proof followed_far_enough(model, start, rounds)
  true
}

// The strips that fall below the stress line at any time up to the cutting, in order.
pub fn short_strips(model: Model, start: Int) -> List<Int> {
  require start >= model.checked_on and model.cutting is not none
  claim every strip: Int {
    result.has(strip) == (0 <= strip < model.line.strips and not strip_is_safe(model, start, strip))
  }

  rounds = rounds_to_follow(model, start)
  var short = List<Int>()
  for strip in 0..model.line.strips {
    if model.first_short_round(start, strip, rounds) is not none {
      short.push(strip)
    } else {
      proof lasts_until_cutting(model, start, strip, rounds - 1)
    }
  }

  short
}

// Whether a set puts back what the crop uses in an average round.
pub fn keeps_pace(model: Model) -> Bool { model.set_water >= average_round_use(model) }

// With Sundays off, six days' work takes seven.
pub fn average_round_use(model: Model) -> Int {
  use = model.hourly_use * model.line.round_hours()
  if model.line.sundays_off { (use * 7).ceil_div(6) } else { use }
}

// The last strip still has water when its first visit is due.
pub spec fn is_in_time(model: Model, start: Int) -> Bool {
  waited = visit_hour(model.line, start, model.line.strips - 1, 0) - (model.checked_on * 24 + 6)
  model.starting_water - model.hourly_use * waited >= model.stress_line
}

// The steps back from the last strip's water to the last day that gets the line there in time.
pub data Countback {
  spare_water: Int,
  hours_of_water: Int,
  runs_short_at: Int,
  arrive_by: Int,
  leave_by: Int,
  last_day: Int,
}

pub fn count_back(model: Model) -> Countback {
  claim result.spare_water == model.starting_water - model.stress_line

  // It goes back past the soil check just when starting at once is too late for the last strip.
  claim if result.spare_water >= 0 {
    (result.last_day < model.checked_on) == not is_in_time(model, model.checked_on)
  }

  spare_water = model.starting_water - model.stress_line
  hours_of_water = max(0, spare_water) / model.hourly_use
  runs_short_at = morning_of(model.checked_on) + hours_of_water
  last_move = model.line.line_hour_by(runs_short_at)
  arrive_by = model.line.hour_at(last_move)
  leave_by = model.line.hour_at(last_move - model.line.trip_hours())
  last_day = model.line.last_morning_by(leave_by)
  spec first_visit = visit_hour(model.line, model.checked_on, 0, 0)
  spec last_visit = visit_hour(model.line, model.checked_on, model.line.strips - 1, 0)
  prove (last_day < model.checked_on) == (first_visit > leave_by)
  spec soonest = model.line.start_hour(model.checked_on) + model.line.trip_hours()
  prove (first_visit > leave_by) == (soonest > last_move)
  prove last_visit
    == soonest + (if model.line.sundays_off { 24 * soonest.floor_div(144) } else { 0 })
  prove if soonest > last_move { soonest.floor_div(144) >= (last_move + 1).floor_div(144) }
  prove (last_visit > runs_short_at) == (soonest > last_move)
  Countback { spare_water, hours_of_water, runs_short_at, arrive_by, leave_by, last_day }
}

// The day that's counted back to gets the line to the last strip in time. So if the date is any
// sooner, the working is right to blame a later round.
pub proof fn last_day_is_in_time(model: Model) {
  spec day = count_back(model).last_day
  claim if model.starting_water >= model.stress_line and day >= model.checked_on {
    is_in_time(model, day)
  }

  prove visit_hour(model.line, day, 0, 0) <= count_back(model).leave_by
  prove visit_hour(model.line, day, model.line.strips - 1, 0) <= count_back(model).runs_short_at
}
