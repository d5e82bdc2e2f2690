part of faults

proof fn sooner_is_wetter(model: Model, day: Int) {
  require day >= model.checked_on and is_safe(model, day)
  claim not is_too_late(model) and not is_already_stressed(model)

  prove water_on_arrival(model, day, model.line.strips - 1, 0) >= model.stress_line
}

// What a strip that begins full would have left, if none of its later sets drained.
pub spec fn left_after_longest_wait(model: Model, rounds: Int) -> Int {
  model.capacity + (rounds - 1) * model.set_water - model.hourly_use * longest_wait(model, rounds)
}

// Sooner or later the first strip has the longest wait, and it begins that no better than full.
pub proof fn lasts_longest_wait(model: Model, start: Int, rounds: Int) {
  require model.cutting is none
  require 1 <= rounds <= rounds_to_check and is_safe(model, start)
  claim left_after_longest_wait(model, rounds) >= model.stress_line

  if left_after_longest_wait(model, rounds) < model.stress_line {
    waits_are_shorter(model, start, rounds, 144)
  }
}

// If each wait were a Sunday short of the longest, 144 of them would have too few Sundays in all.
proof fn waits_are_shorter(model: Model, start: Int, rounds: Int, waits: Int) {
  require model.cutting is none
  require 1 <= rounds <= rounds_to_check and 0 <= waits <= 144 and is_safe(model, start)
  require left_after_longest_wait(model, rounds) < model.stress_line
  claim visit_hour(model.line, start, 0, waits * rounds) - visit_hour(model.line, start, 0, 0)
    <= waits * (longest_wait(model, rounds) - 24)

  if waits > 0 {
    waits_are_shorter(model, start, rounds, waits - 1)
    wait_is_shorter(model, start, (waits - 1) * rounds, rounds)
  }
}

proof fn wait_is_shorter(model: Model, start: Int, from: Int, rounds: Int) {
  require model.cutting is none
  require 1 <= rounds <= rounds_to_check
    and 0 <= from <= 144 * rounds_to_check
    and is_safe(model, start)
  require left_after_longest_wait(model, rounds) < model.stress_line

  spec waited =
    visit_hour(model.line, start, 0, from + rounds) - visit_hour(model.line, start, 0, from)
  claim waited <= longest_wait(model, rounds) - 24

  no_better_than_full(model, start, from, rounds)

  // Waits differ only by whole Sundays, so a shorter one is shorter by a day.
  prove waited < longest_wait(model, rounds)
}

proof fn no_better_than_full(model: Model, start: Int, from: Int, rounds: Int) {
  require model.cutting is none
  require from >= 0 and 1 <= rounds <= Int.max_value() - from and is_safe(model, start)

  spec waited =
    visit_hour(model.line, start, 0, from + rounds) - visit_hour(model.line, start, 0, from)
  claim water_on_arrival(model, start, 0, from + rounds)
    <= model.capacity + (rounds - 1) * model.set_water - model.hourly_use * waited

  if rounds > 1 { no_better_than_full(model, start, from, rounds - 1) }
}

proof fn even_rounds_last(model: Model, strip: Int, round: Int) {
  require model.cutting is none
  require not model.line.sundays_off and 0 <= strip < model.line.strips and round >= 0
  require not is_too_late(model) and not sets_fall_short(model) and not soil_falls_short(model)
  claim water_on_arrival(model, model.checked_on, strip, round) >= model.stress_line

  if round > 0 { even_rounds_last(model, strip, round - 1) }
}
