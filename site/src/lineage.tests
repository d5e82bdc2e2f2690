import ./field { Dials, Field, Input }
import ./now { Now }
import ./planner
import ./readings { Reading }
import ./working { Working }

fn outlook(plan: Field) -> (Bool, Bool) { (has_date(plan), planner.lasts_unwatered(plan.model())) }

fn expect_causes_lit(entered: Field, input: Input, amount: Int) {
  steps = Working(entered, :metric).steps
  changed = Working(entered.changed(input, amount), :metric)
  for shown in steps {
    // The steps from here on follow the line from the date if there's one, or else from the check.
    if shown.outcome.figure is :sets | :driest_water
        and outlook(entered) != outlook(entered.changed(input, amount)) {
      break
    }

    if changed.term(shown.outcome.figure) is some(after) and after.text != shown.outcome.text {
      expect glows(steps, Trial {}, false, true, shown.outcome.figure).has(:input(input))
    }
  }
}

test "a result lights up every input that can change it" (
  dials: Dials,
  sundays_off: Bool,
  input: Input,
) {
  for amount in [input.least, input.most] {
    expect_causes_lit(field.dialed(dials, sundays_off), input, amount)
  }
}

test "that holds for the example, checked on any day of the week" {
  entered = Field { ..field.example(field.monday + each(0..7)), sundays_off: each(false, true) }
  input = each(Input.all)
  for amount in [input.least, (input.least + input.most) / 2, input.most] {
    expect_causes_lit(entered, input, amount)
  }
}

test "that holds with a cutting, whether there's a date, no date or no need of water" {
  set_time_limit(120s)
  plan = Field {
    ..field.example(field.monday),
    fullness: each(10, 60, 70, 95),
    sundays_off: each(false, true),
  }

  entered = field.cut(plan, each(3, 16, 18, 28))
  for input in Input.all {
    (least, most) = entered.reach(input)
    for amount in [
      least,
      (least + most) / 2,
      most,
      entered.amount(input) - 1,
      entered.amount(input) + 1,
    ] {
      expect_causes_lit(entered, input, amount)
    }
  }
}

fn third_visit(plan: Field, tried: Trial) -> Reading {
  midnight = Now(plan.checked_on * 24 * 60)
  if planner.lasts_unwatered(plan.model()) {
    return Reading(plan.model(), plan.amount(:cutting), 1, 2)
  }

  start =
    tried.start(plan, planner.latest_start(plan.model()) else midnight.next_start(plan.model()))
  Reading(tried.applied_to(plan).model(), start, 1, 2)
}

fn runs_dry(plan: Field, tried: Trial) -> Bool {
  third_visit(plan, tried).has_run_dry(tried.applied_to(plan).model())
}

fn readout(plan: Field, tried: Trial) -> List<(Figure, Int)> {
  reading = third_visit(plan, tried)
  [
    (if reading.has_set { :arrival } else { :cut_at }, reading.arrival),
    (:irrigation, reading.found.irrigation),
    (:crop_use, reading.found.crop_use),
    (:drainage, reading.found.drainage),
    (:remaining, reading.found.remaining),
  ]
}

fn has_date(plan: Field) -> Bool { planner.latest_start(plan.model()) is not none }

test "a figure under the gauges lights up whatever can change it, with a date or without" {
  set_time_limit(120s)
  plan = Field {
    ..field.example(field.monday),
    fullness: each(0, 40, 60, 95),
    efficiency: each(50, 75),
    cutting: each(none, some(field.monday + 12), some(field.monday + 20), some(field.monday + 60)),
    sundays_off: each(false, true),
  }

  tried = Trial { hours_longer: each(0, 2), sundays_off: each(false, true), days_later: each(0, 3) }
  var changes: List<(Figure, Field, Trial)> = [
    (:tried_hours, plan, Trial { ..tried, hours_longer: 0 }),
    (:tried_start, plan, Trial { ..tried, days_later: 0 }),
    (:tried_sundays, plan, Trial { ..tried, sundays_off: false }),
    (:sundays_off, Field { ..plan, sundays_off: not plan.sundays_off }, tried),
  ]
  for input in Input.all {
    (least, most) = if plan.cutting is none { (input.least, input.most) } else { plan.reach(input) }
    for amount in [least, (least + most) / 2, most] {
      changes.push((:input(input), plan.changed(input, amount), tried))
    }
  }

  (steps, before) = (Working(plan, :us).steps, readout(plan, tried))
  (is_dry, has_set) = (runs_dry(plan, tried), third_visit(plan, tried).has_set)
  for (cause, other_plan, other_trial) in changes {
    // To gain or lose the date, or this set, changes where a figure comes from.
    if outlook(other_plan) != outlook(plan) { continue }
    if third_visit(other_plan, other_trial).has_set != has_set { continue }
    for (figure, amount) in readout(other_plan, other_trial) {
      // So does running dry, for the crop's use.
      if figure == :crop_use and not is_dry and runs_dry(other_plan, other_trial) { continue }
      expect before.has((figure, amount)) or glows(steps, tried, is_dry, has_set, figure).has(cause)
    }
  }
}
