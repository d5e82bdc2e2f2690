part of remedies

// Before a cutting, two lines can be compared only if their sets fall at the same times.
spec fn shares_sets(hard: Model, easy: Model, start: Int) -> Bool {
  is_no_harder(hard, easy) and hard.cutting is not none and start >= hard.checked_on
}

// No cutting is this many hours after the soil check, so there's no time for this many sets.
const too_many_sets = 24 * 90

proof fn easier_line_lasts_until_cutting(hard: Model, easy: Model, start: Int) {
  require shares_sets(hard, easy, start) and is_safe(hard, start)
  claim is_safe(easy, start)

  prove every strip: Int, round: Int {
    if 0 <= strip < easy.line.strips and 0 <= round <= too_many_sets {
      water_on_arrival(easy, start, strip, round) >= easy.stress_line
    }
  } by {
    has_enough_until_cutting(hard, easy, start, strip, round, 0)
  }

  prove every strip in 0..easy.line.strips { planner.strip_is_safe(easy, start, strip) } by {
    planner.lasts_until_cutting(easy, start, strip, too_many_sets)
  }
}

// As in `has_enough_ahead`, each visit finds enough for the rounds ahead, if each brought a set.
proof fn has_enough_until_cutting(
  hard: Model,
  easy: Model,
  start: Int,
  strip: Int,
  round: Int,
  ahead: Int,
) {
  require shares_sets(hard, easy, start) and is_safe(hard, start)
  require 0 <= strip < easy.line.strips and round >= 0 and 0 <= ahead <= too_many_sets - round

  spec used = thirst(easy, start, strip, round + ahead) - thirst(easy, start, strip, round)
  claim water_on_arrival(easy, start, strip, round) + ahead * easy.set_water - used
    >= easy.stress_line

  if round == 0 {
    gains_at_most_its_sets(hard, start, strip, 0, ahead)
    waits_no_longer(hard, easy, start, strip, 0, strip, 0, ahead)
    prove ahead * easy.set_water >= ahead * hard.set_water
  } else {
    waits_run_forward(easy, start, strip, round - 1)
    if is_made(easy, start, strip, round - 1) {
      has_enough_until_cutting(hard, easy, start, strip, round - 1, ahead + 1)
      full_strip_lasts_until_cutting(hard, easy, start, strip, round - 1, ahead + 1)
    } else {
      has_enough_until_cutting(hard, easy, start, strip, round - 1, 0)
      planner.stays_at_cutting(easy, start, strip, round - 1, round)
      planner.stays_at_cutting(easy, start, strip, round - 1, round + ahead)
    }
  }
}

// The harder line makes this same set on some other strip, which has at least as long to wait.
proof fn full_strip_lasts_until_cutting(
  hard: Model,
  easy: Model,
  start: Int,
  strip: Int,
  from: Int,
  rounds: Int,
) {
  require shares_sets(hard, easy, start) and is_safe(hard, start) and 1 <= rounds <= too_many_sets
  require strip >= 0 and from >= 0 and strip + from * easy.line.strips < too_many_sets

  spec used = thirst(easy, start, strip, from + rounds) - thirst(easy, start, strip, from)
  claim easy.capacity + (rounds - 1) * easy.set_water - used >= easy.stress_line

  spec number = strip + from * easy.line.strips
  spec other = number % hard.line.strips
  spec other_from = number / hard.line.strips
  gains_at_most_its_sets(hard, start, other, other_from, rounds)
  waits_no_longer(hard, easy, start, other, other_from, strip, from, rounds)
  prove (rounds - 1) * easy.set_water >= (rounds - 1) * hard.set_water
}

proof fn waits_no_longer(
  hard: Model,
  easy: Model,
  start: Int,
  other: Int,
  other_from: Int,
  strip: Int,
  from: Int,
  rounds: Int,
) {
  require shares_sets(hard, easy, start) and rounds >= 0
  require other + other_from * hard.line.strips == strip + from * easy.line.strips
  claim thirst(easy, start, strip, from) == thirst(hard, start, other, other_from)
  claim thirst(easy, start, strip, from + rounds) <= thirst(hard, start, other, other_from + rounds)

  sets_come_in_order(easy, hard, start, strip, from + rounds, other, other_from + rounds)
}

proof fn sets_come_in_order(
  one: Model,
  two: Model,
  start: Int,
  strip: Int,
  round: Int,
  later_strip: Int,
  later_round: Int,
) {
  require one.line.set_hours == two.line.set_hours and one.line.sundays_off == two.line.sundays_off
  require one.cutting == two.cutting
    and one.hourly_use == two.hourly_use
    and one.checked_on == two.checked_on
  require strip + round * one.line.strips <= later_strip + later_round * two.line.strips
  claim thirst(one, start, strip, round) <= thirst(two, start, later_strip, later_round)

  prove visit_hour(one.line, start, strip, round)
    <= visit_hour(two.line, start, later_strip, later_round)
  prove visit_hour(one.line, start, strip + 1, round)
    <= visit_hour(two.line, start, later_strip + 1, later_round)
}

proof fn gains_at_most_its_sets(model: Model, start: Int, strip: Int, from: Int, rounds: Int) {
  require start >= model.checked_on and model.cutting is not none and is_safe(model, start)
  require 0 <= strip < model.line.strips
    and 0 <= from <= too_many_sets
    and 0 <= rounds <= too_many_sets

  spec used = thirst(model, start, strip, from + rounds) - thirst(model, start, strip, from)
  spec left = water_on_arrival(model, start, strip, from + rounds)
  claim left >= model.stress_line
    and water_on_arrival(model, start, strip, from) >= model.stress_line
  claim left <= water_on_arrival(model, start, strip, from) + rounds * model.set_water - used
  claim if rounds > 0 {
    left <= model.capacity + (rounds - 1) * model.set_water - used
  }

  if rounds > 0 {
    gains_at_most_its_sets(model, start, strip, from, rounds - 1)
    waits_run_forward(model, start, strip, from + rounds - 1)
  }
}

proof fn waits_run_forward(model: Model, start: Int, strip: Int, round: Int) {
  require start >= model.checked_on and model.cutting is not none and strip >= 0 and round >= 0

  spec found = water_on_arrival(model, start, strip, round)
  spec watered = min(found + poured(model, start, strip, round), model.capacity)
  spec used = thirst(model, start, strip, round + 1) - thirst(model, start, strip, round)
  claim if round == 0 {
    found == max(0, model.starting_water - thirst(model, start, strip, 0))
  }

  claim water_on_arrival(model, start, strip, round + 1) == max(0, watered - used)
  claim if is_made(model, start, strip, round) { strip + round * model.line.strips < too_many_sets }

  prove end_of_wait(model, start, strip, round + 1) >= end_of_wait(model, start, strip, round)
}
