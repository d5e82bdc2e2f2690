part of remedies

// The top rate isn't tried if hers already shows as that.
spec fn is_near_top_rate(entered: Field) -> Bool { 100 * entered.rate >= 99 * Input.rate.most }

// What's known once every search has come back with nothing.
spec fn is_searched_in_vain(entered: Field, start: Int) -> Bool {
  start >= entered.checked_on
    and (every hours: Int {
      if hours != entered.set_hours { not would_do(entered, start, :set_hours, hours) }
    })
    and (every strips: Int {
      if strips < entered.strips { not would_do(entered, start, :strips, strips) }
    })
    and (is_near_top_rate(entered) or not would_do(entered, start, :rate, Input.rate.most))
    and (entered.efficiency == 100 or not would_do(entered, start, :efficiency, 100))
    and (entered.move_minutes == 0 or not would_do(entered, start, :move_minutes, 0))
}

// Any setting that wasn't tried is harder on the line than one that was.
proof fn nothing_else_would_do(entered: Field, start: Int, input: Input, amount: Int) {
  require is_searched_in_vain(entered, start)
    and not can_keep_up(entered.model())
    and is_about_the_line(input)
    and not is_left_untried(entered, input)
  claim not would_do(entered, start, input, amount)

  if input != :set_hours and input.least <= amount <= input.most {
    spec easiest = if input is :rate | :efficiency { input.most } else { input.least }
    easiest_setting(entered, input, amount, easiest)
    easier_line_would_do(
      entered.changed(input, amount).model(),
      entered.changed(input, easiest).model(),
      start,
    )

    // The easiest setting was either tried, or is no better than the one that she has.
    if is_near_top_rate(entered) and input == :rate { top_rate_would_not_do(entered, start) }
    prove not would_do(entered, start, input, easiest)
  }
}

// One percent less waste would do as much. If there's no waste, then on two strips either rate
// would more than make up for a round.
proof fn top_rate_would_not_do(entered: Field, start: Int) {
  require is_searched_in_vain(entered, start) and not can_keep_up(entered.model())
  require is_near_top_rate(entered) and entered.model().cutting is none
  claim not would_do(entered, start, :rate, Input.rate.most)

  spec fastest = entered.changed(:rate, Input.rate.most)
  if entered.efficiency < 100 {
    easier_line_would_do(fastest.model(), entered.changed(:efficiency, 100).model(), start)
  } else {
    spec narrow = entered.changed(:strips, 2).model()
    spec narrow_and_fast = fastest.changed(:strips, 2).model()
    easier_line_would_do(fastest.model(), narrow_and_fast, start)
    ample_sets_keep_up(narrow_and_fast, narrow, start)
  }
}

// The two differ only in their sets, and each of `ample`'s covers the longest round.
spec fn has_ample_sets(other: Model, ample: Model) -> Bool {
  other.cutting is none
    and ample == Model { ..other, set_water: ample.set_water }
    and ample.set_water >= ample.hourly_use * longest_wait(ample, 1)
}

proof fn ample_sets_keep_up(other: Model, ample: Model, start: Int) {
  require has_ample_sets(other, ample)
  claim if is_safe(other, start) { is_safe(ample, start) }

  prove every strip: Int, round: Int {
    if is_safe(other, start) and 0 <= strip < ample.line.strips and round >= 0 {
      water_on_arrival(ample, start, strip, round) >= ample.stress_line
    }
  } by {
    ample_sets_last(other, ample, start, strip, round)
  }
}

proof fn ample_sets_last(other: Model, ample: Model, start: Int, strip: Int, round: Int) {
  require has_ample_sets(other, ample) and is_safe(other, start)
  require 0 <= strip < ample.line.strips and round >= 0
  claim water_on_arrival(ample, start, strip, round) >= ample.stress_line

  prove water_on_arrival(other, start, strip, round) >= ample.stress_line

  if round > 0 {
    ample_sets_last(other, ample, start, strip, round - 1)
    spec waited =
      visit_hour(ample.line, start, strip, round) - visit_hour(ample.line, start, strip, round - 1)
    prove waited <= longest_wait(ample, 1)
  }
}

proof fn easiest_setting(entered: Field, input: Input, amount: Int, easiest: Int) {
  require is_about_the_line(input) and input != :set_hours and input.least <= amount <= input.most
  require easiest == if input is :rate | :efficiency { input.most } else { input.least }
  claim is_no_harder(
    entered.changed(input, amount).model(),
    entered.changed(input, easiest).model(),
  )
}

// The two differ only in that `easy` may have bigger sets, fewer strips or, if there's no cutting,
// no Sundays off.
spec fn is_no_harder(hard: Model, easy: Model) -> Bool {
  easy.set_water >= hard.set_water
    and easy.line.strips <= hard.line.strips
    and (hard.line.sundays_off or not easy.line.sundays_off)
    and (hard.cutting is none or easy.line.sundays_off == hard.line.sundays_off)
    and easy.cutting == hard.cutting
    and easy.line.set_hours == hard.line.set_hours
    and easy.checked_on == hard.checked_on
    and easy.capacity == hard.capacity
    and easy.stress_line == hard.stress_line
    and easy.starting_water == hard.starting_water
    and easy.hourly_use == hard.hourly_use
}

proof fn easier_line_would_do(hard: Model, easy: Model, start: Int) {
  require is_no_harder(hard, easy) and start >= hard.checked_on
  claim if is_safe(hard, start) { is_safe(easy, start) }

  if is_safe(hard, start) {
    if hard.cutting is none {
      easier_line_is_safe(hard, easy, start, start)
    } else {
      easier_line_lasts_until_cutting(hard, easy, start)
    }
  }
}

proof fn easier_line_keeps_up(hard: Model, easy: Model, earliest: Int) {
  require hard.cutting is none
  require is_no_harder(hard, easy)
  claim if can_still_start(hard, earliest) { can_still_start(easy, earliest) }

  prove every day: Int {
    if day >= hard.checked_on and is_safe(hard, day) { is_safe(easy, day) }
  } by {
    easier_line_is_safe(hard, easy, day, day)
  }
}

proof fn easier_line_is_safe(hard: Model, easy: Model, start: Int, sooner: Int) {
  require hard.cutting is none
  require is_no_harder(hard, easy) and hard.checked_on <= sooner <= start and is_safe(hard, start)
  claim is_safe(easy, sooner)

  prove every strip: Int, round: Int {
    if 0 <= strip < easy.line.strips and 0 <= round < rounds_to_check {
      water_on_arrival(easy, sooner, strip, round) >= easy.stress_line
    }
  } by {
    has_enough_ahead(hard, easy, start, sooner, strip, round, 0)
  }

  planner.safe_line_keeps_pace(hard, start)
  planner.safe_for_ever(easy, sooner)
}

// With fewer strips the Sundays fall in other rounds, so the lines can't be compared visit by
// visit. Instead, each visit finds enough to last any number of rounds ahead, if nothing were to
// drain.
proof fn has_enough_ahead(
  hard: Model,
  easy: Model,
  start: Int,
  sooner: Int,
  strip: Int,
  round: Int,
  ahead: Int,
) {
  require hard.cutting is none
  require is_no_harder(hard, easy) and hard.checked_on <= sooner <= start and is_safe(hard, start)
  require 0 <= strip < easy.line.strips and round >= 0 and 0 <= ahead <= rounds_to_check - round

  spec used = thirst(easy, sooner, strip, round + ahead) - thirst(easy, sooner, strip, round)
  claim water_on_arrival(easy, sooner, strip, round) + ahead * easy.set_water - used
    >= easy.stress_line

  if round == 0 {
    no_better_than_undrained(hard, start, strip, ahead)
    comes_no_later(hard, easy, start, sooner, strip, ahead)
    first_round(easy, sooner, strip)
    prove ahead * easy.set_water >= ahead * hard.set_water
  } else {
    has_enough_ahead(hard, easy, start, sooner, strip, round - 1, ahead + 1)
    full_strip_lasts(hard, easy, start, sooner, strip, round - 1, ahead + 1)
    planner.next_round(easy, sooner, strip, round - 1)
  }
}

proof fn first_round(model: Model, start: Int, strip: Int) {
  require model.cutting is none
  require start >= model.checked_on and strip >= 0
  claim water_on_arrival(model, start, strip, 0)
    == max(0, model.starting_water - thirst(model, start, strip, 0))
}

proof fn no_better_than_undrained(model: Model, start: Int, strip: Int, round: Int) {
  require model.cutting is none
  require start >= model.checked_on and is_safe(model, start)
  require 0 <= strip < model.line.strips and 0 <= round <= rounds_to_check
  claim water_on_arrival(model, start, strip, round)
    <= model.starting_water + round * model.set_water - thirst(model, start, strip, round)

  if round > 0 { no_better_than_undrained(model, start, strip, round - 1) }
}

proof fn comes_no_later(hard: Model, easy: Model, start: Int, sooner: Int, strip: Int, round: Int) {
  require hard.cutting is none
  require is_no_harder(hard, easy) and sooner <= start and strip >= 0 and round >= 0
  claim thirst(easy, sooner, strip, round) <= thirst(hard, start, strip, round)
}

proof fn full_strip_lasts(
  hard: Model,
  easy: Model,
  start: Int,
  sooner: Int,
  strip: Int,
  from: Int,
  rounds: Int,
) {
  require hard.cutting is none
  require is_no_harder(hard, easy) and is_safe(hard, start) and 1 <= rounds <= rounds_to_check

  spec used = thirst(easy, sooner, strip, from + rounds) - thirst(easy, sooner, strip, from)
  claim easy.capacity + (rounds - 1) * easy.set_water - used >= easy.stress_line

  faults.lasts_longest_wait(hard, start, rounds)
  spec waited =
    visit_hour(easy.line, sooner, strip, from + rounds) - visit_hour(easy.line, sooner, strip, from)
  prove waited <= longest_wait(easy, rounds)
  prove longest_wait(easy, rounds) <= longest_wait(hard, rounds)
  prove used == hard.hourly_use * waited
}
