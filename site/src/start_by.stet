// Proves what "Start by" promises. It isn't in planner.stet, since it borrows a lemma from the
// remedies, which depend on the units and the clock.
import ./model { Model }
import ./planner { is_safe }
import ./remedies { starting_sooner_is_safe }

// If she's told to start by a day, then no start up to that day can hurt her hay.
pub proof fn start_by_is_safe(model: Model, sooner: Int) {
  claim if planner.decide(model) is :start(day, bad_days)
      and bad_days.is_empty()
      and model.checked_on <= sooner <= day {
    is_safe(model, sooner)
  }

  if planner.decide(model) is :start(day, bad_days)
      and bad_days.is_empty()
      and model.checked_on <= sooner <= day {
    if model.cutting is none { starting_sooner_is_safe(model, sooner, day) }
    planner.sunday_is_monday(model, sooner)
  }
}
