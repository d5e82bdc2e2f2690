// Looks for a single change to the line that would let it keep up, from her next start.
import ./faults { longest_wait }
import ./field { Field, Input }
import ./model { Model, end_of_wait, is_made, poured, thirst, visit_hour, water_on_arrival }
import ./now { Now }
import ./planner { can_keep_up, can_still_start, is_safe, rounds_to_check }
import ./units { Units }

part proofs/remedies, proofs/cutting_remedies

pub data Remedy { key label: Text, input: Input, amount: Int }

pub spec fn would_do(entered: Field, start: Int, input: Input, amount: Int) -> Bool {
  input.least <= amount <= input.most and is_safe(entered.changed(input, amount).model(), start)
}

spec fn is_showing(entered: Field, shown_in: Units, input: Input, amount: Int) -> Bool {
  entered.get(input) is some(hers)
    and shown_in.scale(input).ticks(amount) == shown_in.scale(input).ticks(hers)
}

// These are the figures in the panel "Sprinkler line".
pub spec fn is_about_the_line(input: Input) -> Bool {
  input is :rate | :efficiency | :set_hours | :move_minutes | :strips
}

// A rate within 1% of the top may already show as the top, which then isn't tried. Only before a
// cutting could that last bit be the one change that would do.
spec fn is_left_untried(entered: Field, input: Input) -> Bool {
  input == :rate and is_near_top_rate(entered) and entered.model().cutting is not none
}

// For each thing about the line that she can change, the nearest setting on each side that works.
pub fn find(entered: Field, now: Now, shown_in: Units) -> List<Remedy> {
  spec next = now.next_start(entered.model())
  claim every remedy in result { would_do(entered, next, remedy.input, remedy.amount) }

  // Its label doesn't round it, so typing that figure would do as well as pressing the button.
  claim every remedy in result { remedy.amount % shown_in.scale(remedy.input).tick == 0 }

  // She's never told to change a figure to the one that's already showing.
  claim every remedy in result {
    not is_showing(entered, shown_in, remedy.input, remedy.amount)
  }

  // If nothing is offered then nothing would do, even of the settings that weren't tried.
  claim if result.is_empty() and not can_keep_up(entered.model()) {
    every input: Input, amount: Int {
      not (is_about_the_line(input)
        and not is_left_untried(entered, input)
        and would_do(entered, next, input, amount))
    }
  }

  claim if result.is_empty() {
    every fewer in 0..entered.dry_days { not would_do(entered, next, :dry_days, fewer) }
  }

  start = now.next_start(entered.model())
  choices = [
    (Input.set_hours, -1),
    (Input.set_hours, 1),
    (Input.rate, 1),
    (Input.strips, -1),
    (Input.dry_days, -1),
  ]
  found =
    choices.filter_map(((input, direction)) => nearest(entered, start, shown_in, input, direction))
  if not found.is_empty() { return found }
  prove every at in 0..choices.size {
    nearest(entered, start, shown_in, choices[at].0, choices[at].1) is none
  }

  prove nearest(entered, start, shown_in, :set_hours, -1) is none
  prove nearest(entered, start, shown_in, :set_hours, 1) is none
  prove nearest(entered, start, shown_in, :rate, 1) is none
  prove nearest(entered, start, shown_in, :strips, -1) is none

  // These are harder for her to change, so they're offered only when none of those would do.
  last_resorts = [(Input.efficiency, 1), (Input.move_minutes, -1)]
  others = last_resorts.filter_map(
    ((input, direction)) => nearest(entered, start, shown_in, input, direction)
  )
  prove if others.is_empty() { is_searched_in_vain(entered, start) }
  prove every input: Input, amount: Int {
    if others.is_empty()
        and not can_keep_up(entered.model())
        and is_about_the_line(input)
        and not is_left_untried(entered, input) {
      not would_do(entered, start, input, amount)
    }
  } by {
    nothing_else_would_do(entered, start, input, amount)
  }

  others
}

pub fn would_sundays_help(entered: Field, now: Now) -> Bool {
  spec unrested = Field { ..entered, sundays_off: false }.model()
  claim result == (entered.sundays_off and is_safe(unrested, now.next_start(unrested)))

  changed = Field { ..entered, sundays_off: false }.model()
  entered.sundays_off and planner.is_safe_start(changed, now.next_start(changed))
}

// With no cutting, no change is passed over that would do from a later start.
pub proof fn next_start_is_safe(model: Model, now: Now) {
  require model.cutting is none
  claim if can_still_start(model, now.first_morning) { is_safe(model, now.next_start(model)) }

  if planner.latest_start(model) is some(latest) and not now.has_gone(latest) {
    starting_sooner_is_safe(model, now.next_start(model), latest)
  }
}

// So taking Sundays off isn't offered. Before a cutting it can help, by moving the last sets.
pub proof fn resting_never_helps(entered: Field, earliest: Int) {
  require entered.model().cutting is none

  spec resting = Field { ..entered, sundays_off: true }
  claim if can_still_start(resting.model(), earliest) { can_still_start(entered.model(), earliest) }

  easier_line_keeps_up(resting.model(), entered.model(), earliest)
}

// A line that starts sooner is an easier one, though its Sundays fall differently.
pub proof fn starting_sooner_is_safe(model: Model, sooner: Int, start: Int) {
  require model.cutting is none and model.checked_on <= sooner <= start and is_safe(model, start)
  claim is_safe(model, sooner)

  easier_line_is_safe(model, model, start, sooner)
}

fn nearest(entered: Field, start: Int, shown_in: Units, input: Input, direction: Int) -> Remedy? {
  require direction == 1 or direction == -1
  claim if result is some(found) {
    found.input == input and would_do(entered, start, input, found.amount)
  }

  claim if result is some(found) { found.amount % shown_in.scale(input).tick == 0 }
  claim if result is some(found) { not is_showing(entered, shown_in, input, found.amount) }

  // It passes over no round figure that would do.
  spec step = shown_in.scale(input).step()
  claim every other: Int {
    if other % step == 0
        and entered.get(input) is some(hers)
        and is_past(other, shown_in.scale(input).rounded(hers), direction)
        and would_do(entered, start, input, other) {
      result is some(found) and not is_past(found.amount, other, direction)
    }
  }

  scale = shown_in.scale(input)
  current = entered.amount(input)
  spec shown = scale.rounded(current)
  var amount = scale.nudged(current, direction)
  while input.allows(amount) {
    invariant amount % step == 0 and is_past(amount, shown, direction)
    invariant every other: Int {
      if other % step == 0
          and is_past(other, shown, direction)
          and is_past(amount, other, direction) {
        not would_do(entered, start, input, other)
      }
    }

    if planner.is_safe_start(entered.changed(input, amount).model(), start) {
      return Remedy { label: describe(input, scale.text(amount)), input, amount }
    }

    // No round figure lies between this one and the next.
    prove every other: Int {
      if other % step == 0 and is_past(other, amount, direction) {
        not is_past(amount + direction * step, other, direction)
      }
    }

    amount += direction * scale.step()
  }

  none
}

spec fn is_past(amount: Int, mark: Int, direction: Int) -> Bool {
  if direction > 0 { amount > mark } else { amount < mark }
}

fn describe(input: Input, amount: Str) -> Text {
  match input {
    :set_hours => "Move every {amount}"
    :rate => "Sprinkle at {amount}"
    :strips => "Water only {amount} strips"
    :dry_days if amount == "0" => "Leave no dry days"
    :dry_days if amount == "1" => "Leave only 1 dry day"
    :dry_days => "Leave only {amount} dry days"
    :efficiency => "Get {amount} to the soil"
    :move_minutes => "Make each move in {amount}"
    else => "{input.label}: {amount}"
  }
}
