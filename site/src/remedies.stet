// Looks for a single change to the line that would let it keep up, from a start that hasn't gone.
import ./faults { left_after_longest_wait, longest_wait }
import ./field { Field, Input }
import ./model { Model, thirst, visit_hour, water_on_arrival }
import ./now { Now }
import ./planner { can_keep_up, can_still_start, is_safe, rounds_to_check }
import ./units { Units }

part proofs/remedies

pub data Remedy { key label: Text, input: Input, amount: Int }

pub spec fn would_do(entered: Field, earliest: Int, input: Input, amount: Int) -> Bool {
  input.least <= amount <= input.most
    and can_still_start(entered.changed(input, amount).model(), earliest)
}

spec fn is_showing(entered: Field, shown_in: Units, input: Input, amount: Int) -> Bool {
  shown_in.scale(input).ticks(amount) == shown_in.scale(input).ticks(entered.get(input))
}

// These are the figures in the panel "Sprinkler line".
pub spec fn is_about_the_line(input: Input) -> Bool {
  input is :rate | :efficiency | :set_hours | :move_minutes | :strips
}

// For each thing about the line that she can change, the nearest setting on each side that works.
pub fn find(entered: Field, now: Now, shown_in: Units) -> List<Remedy> {
  claim every remedy in result {
    would_do(entered, now.first_morning, remedy.input, remedy.amount)
  }

  // Its label doesn't round it, so typing that figure would do as well as pressing the button.
  claim every remedy in result { remedy.amount % shown_in.scale(remedy.input).tick == 0 }

  // She's never told to change a figure to the one that's already showing.
  claim every remedy in result {
    not is_showing(entered, shown_in, remedy.input, remedy.amount)
  }

  // If nothing is offered then nothing would do, even of the settings that weren't tried.
  claim if result.is_empty() and not can_keep_up(entered.model()) {
    every input: Input, amount: Int {
      not (is_about_the_line(input) and would_do(entered, now.first_morning, input, amount))
    }
  }

  choices = [(Input.set_hours, -1), (Input.set_hours, 1), (Input.rate, 1), (Input.strips, -1)]
  found = choices.filter_map(
    ((input, direction)) => nearest(entered, now.first_morning, shown_in, input, direction)
  )
  if not found.is_empty() { return found }

  // These are harder for her to change, so they're offered only when none of those would do.
  last_resorts = [(Input.efficiency, 1), (Input.move_minutes, -1)]
  others = last_resorts.filter_map(
    ((input, direction)) => nearest(entered, now.first_morning, shown_in, input, direction)
  )
  prove every input: Input, amount: Int {
    if others.is_empty() and not can_keep_up(entered.model()) and is_about_the_line(input) {
      not would_do(entered, now.first_morning, input, amount)
    }
  } by {
    nothing_else_would_do(entered, now.first_morning, input, amount)
  }

  others
}

pub fn would_sundays_help(entered: Field, now: Now) -> Bool {
  claim result
    == (entered.sundays_off
      and can_still_start(Field { ..entered, sundays_off: false }.model(), now.first_morning))

  entered.sundays_off and has_time(Field { ..entered, sundays_off: false }, now.first_morning)
}

// So after any change that's offered, no strip is ever stressed if she starts as soon as she can.
pub proof fn next_start_is_safe(model: Model, now: Now) {
  claim if can_still_start(model, now.first_morning) { is_safe(model, now.next_start(model)) }

  if planner.latest_start(model) is some(latest) and not now.has_gone(latest) {
    starting_sooner_is_safe(model, now.next_start(model), latest)
  }
}

// So taking Sundays off never has to be offered.
pub proof fn resting_never_helps(entered: Field, earliest: Int) {
  spec resting = Field { ..entered, sundays_off: true }
  claim if can_still_start(resting.model(), earliest) { can_still_start(entered.model(), earliest) }

  easier_line_keeps_up(resting.model(), entered.model(), earliest)
}

// The page says "Start by", and Sundays fall differently for a line that starts sooner.
pub proof fn starting_sooner_is_safe(model: Model, sooner: Int, start: Int) {
  require model.checked_on <= sooner <= start and is_safe(model, start)
  claim is_safe(model, sooner)

  easier_line_is_safe(model, model, start, sooner)
}

fn nearest(
  entered: Field,
  earliest: Int,
  shown_in: Units,
  input: Input,
  direction: Int,
) -> Remedy? {
  require direction == 1 or direction == -1
  claim if result is some(found) {
    found.input == input and would_do(entered, earliest, input, found.amount)
  }

  claim if result is some(found) { found.amount % shown_in.scale(input).tick == 0 }
  claim if result is some(found) { not is_showing(entered, shown_in, input, found.amount) }

  // It passes over no round figure that would do.
  spec step = shown_in.scale(input).step()
  spec shown = shown_in.scale(input).rounded(entered.get(input))
  claim every other: Int {
    if other % step == 0
        and is_past(other, shown, direction)
        and would_do(entered, earliest, input, other) {
      result is some(found) and not is_past(found.amount, other, direction)
    }
  }

  scale = shown_in.scale(input)
  var amount = scale.nudged(entered.get(input), direction)
  while input.allows(amount) {
    invariant amount % step == 0 and is_past(amount, shown, direction)
    invariant every other: Int {
      if other % step == 0
          and is_past(other, shown, direction)
          and is_past(amount, other, direction) {
        not would_do(entered, earliest, input, other)
      }
    }

    if has_time(entered.changed(input, amount), earliest) {
      return Remedy { label: describe(input, scale.text(amount)), input, amount }
    }

    amount += direction * scale.step()
  }

  none
}

spec fn is_past(amount: Int, mark: Int, direction: Int) -> Bool {
  if direction > 0 { amount > mark } else { amount < mark }
}

fn has_time(entered: Field, earliest: Int) -> Bool {
  claim result == can_still_start(entered.model(), earliest)

  planner.latest_start(entered.model()) is some(start) and start >= earliest
}

fn describe(input: Input, amount: Str) -> Text {
  match input {
    :set_hours => "Move every {amount}"
    :rate => "Sprinkle at {amount}"
    :strips => "Water only {amount} strips"
    :efficiency => "Get {amount} to the soil"
    :move_minutes => "Make each move in {amount}"
    else => "{input.label}: {amount}"
  }
}
