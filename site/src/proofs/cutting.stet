part of planner

// If so many sets fit before the last move, then those are the ones that are made.
proof fn sets_are_counted(
  model: Model,
  start: Int,
  last_move: Int,
  sets: Int,
  strip: Int,
  round: Int,
) {
  require model.cutting is some(cutting)
    and on_calendar(model, last_move)
      <= (cutting.day - cutting.dry_days) * 24 + 6
      < on_calendar(model, last_move + 1)
  require strip >= 0 and round >= 0
  require sets == max(0, last_move - first_move(model, start)) / model.line.set_hours

  spec number = strip + round * model.line.strips
  claim is_made(model, start, strip, round) == (number < sets)

  spec ends = first_move(model, start) + (number + 1) * model.line.set_hours
  prove visit_hour(model.line, start, strip + 1, round) == on_calendar(model, ends)
  prove is_made(model, start, strip, round) == (ends <= last_move)
}

// Once a strip misses a set, every later round finds it at the cutting too.
pub proof fn stays_at_cutting(model: Model, start: Int, strip: Int, from: Int, round: Int) {
  require 0 <= from <= round and not is_made(model, start, strip, from)
  claim not is_made(model, start, strip, round)
  claim water_on_arrival(model, start, strip, round) == water_on_arrival(model, start, strip, from)

  if round > from { stays_at_cutting(model, start, strip, from, round - 1) }
}

pub proof fn lasts_until_cutting(model: Model, start: Int, strip: Int, last: Int) {
  require last >= 0 and not is_made(model, start, strip, last)
  require every round in 0..=last {
    water_on_arrival(model, start, strip, round) >= model.stress_line
  }

  claim strip_is_safe(model, start, strip)

  prove every round: Int {
    if round > last {
      water_on_arrival(model, start, strip, round) >= model.stress_line
    }
  } by {
    stays_at_cutting(model, start, strip, last, round)
  }
}

proof fn followed_far_enough(model: Model, start: Int, rounds: Int) {
  require if model.cutting is none {
    keeps_pace(model) and rounds == rounds_to_check
  } else {
    rounds > 0
      and (every strip in 0..model.line.strips { not is_made(model, start, strip, rounds - 1) })
  }

  require every strip in 0..model.line.strips {
    every round in 0..rounds {
      water_on_arrival(model, start, strip, round) >= model.stress_line
    }
  }

  claim is_safe(model, start)

  if model.cutting is none {
    safe_for_ever(model, start)
  } else {
    prove every strip in 0..model.line.strips { strip_is_safe(model, start, strip) } by {
      lasts_until_cutting(model, start, strip, rounds - 1)
    }
  }
}

// A line that waits for the cutting makes no set, and no strip is the worse for it.
pub proof fn no_water_is_safe(model: Model) {
  claim if lasts_unwatered(model) and model.cutting is some(cutting) { is_safe(model, cutting.day) }
  claim if lasts_unwatered(model) { can_keep_up(model) }

  if lasts_unwatered(model) and model.cutting is some(cutting) {
    prove every strip in 0..model.line.strips { strip_is_safe(model, cutting.day, strip) } by {
      lasts_until_cutting(model, cutting.day, strip, 0)
    }
  }
}
