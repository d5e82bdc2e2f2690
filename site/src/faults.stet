// The ways in which a line can fail to keep up, as the working's claims use them. They're stated
// from the soil model, and not from the sums that the working does.
import ./model { Model, visit_hour, water_on_arrival }
import ./planner { can_keep_up, is_safe, rounds_to_check }
import ./step { Figure }

part proofs/faults

pub spec fn is_already_stressed(model: Model) -> Bool { model.starting_water < model.stress_line }

// The last strip needs water, and is short before its first visit even if the line starts at once.
pub spec fn is_too_late(model: Model) -> Bool {
  not planner.lasts_unwatered(model) and not planner.is_in_time(model, model.checked_on)
}

// A set is less than the crop uses in an average round.
pub spec fn sets_fall_short(model: Model) -> Bool {
  working_days = if model.line.sundays_off { 6 } else { 7 }
  working_days * model.set_water < 7 * model.hourly_use * (model.line.strips * model.line.set_hours)
}

// A full strip wouldn't last through the round that has the most Sundays off in it.
pub spec fn soil_falls_short(model: Model) -> Bool {
  model.capacity - model.hourly_use * longest_wait(model, 1) < model.stress_line
}

// The most hours that so many rounds can take.
pub spec fn longest_wait(model: Model, rounds: Int) -> Int {
  worked = rounds * (model.line.strips * model.line.set_hours)
  if model.line.sundays_off { worked + 24 * worked.ceil_div(144) } else { worked }
}

// The steps that should be marked as failing, in order, each named by its result. If the soil is
// already stressed there's no deadline to miss, and the last step is blamed only if no other is.
// A line that couldn't keep up for ever may still last until a cutting.
pub spec fn failing_steps(model: Model) -> [Figure] {
  plain = blame(:spare_water, is_already_stressed(model))
    + blame(:leave_by, is_too_late(model) and not is_already_stressed(model))
    + blame(:surplus, model.cutting is none and sets_fall_short(model))
    + blame(:margin, model.cutting is none and soil_falls_short(model))
  plain + blame(:start, plain.is_empty() and not can_keep_up(model))
}

pub spec fn blame(figure: Figure, is_at_fault: Bool) -> [Figure] {
  if is_at_fault { [figure] } else { [] }
}

// No step is blamed for something that the line could live with.
pub proof fn each_fault_is_fatal(model: Model) {
  claim if is_already_stressed(model) { not can_keep_up(model) }
  claim if is_too_late(model) { not can_keep_up(model) }
  claim if model.cutting is none and sets_fall_short(model) { not can_keep_up(model) }
  claim if model.cutting is none and soil_falls_short(model) { not can_keep_up(model) }

  prove every day: Int {
    if day >= model.checked_on and is_safe(model, day) {
      not is_too_late(model) and not is_already_stressed(model)
    }
  } by {
    sooner_is_wetter(model, day)
  }

  prove every day: Int {
    if model.cutting is none and is_safe(model, day) {
      not sets_fall_short(model) and not soil_falls_short(model)
    }
  } by {
    planner.safe_line_keeps_pace(model, day)
    lasts_longest_wait(model, day, 1)
  }
}

// With no cutting, the last step blames "the rounds with an extra Sunday", so it mustn't fail for a
// line that has none.
pub proof fn only_sundays_fail_the_last_step(model: Model) {
  claim if model.cutting is none and failing_steps(model).has(:start) { model.line.sundays_off }

  if model.cutting is none
      and not model.line.sundays_off
      and not is_too_late(model)
      and not sets_fall_short(model)
      and not soil_falls_short(model) {
    prove every strip: Int, round: Int {
      if 0 <= strip < model.line.strips and round >= 0 {
        water_on_arrival(model, model.checked_on, strip, round) >= model.stress_line
      }
    } by {
      even_rounds_last(model, strip, round)
    }
  }
}
