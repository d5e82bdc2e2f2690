// Looks for a single change to the line that would let it keep up.
import ./field { Field, Input }
import ./planner
import ./units { Units }

pub data Remedy { key label: Text, input: Input, amount: Int }

// For each thing about the line that she can change, the nearest setting on each side that works.
pub fn find(entered: Field, shown_in: Units) -> List<Remedy> {
  choices = [(Input.set_hours, -1), (Input.set_hours, 1), (Input.rate, 1), (Input.strips, -1)]
  found = choices.filter_map(((input, direction)) => nearest(entered, shown_in, input, direction))
  if not found.is_empty() { return found }

  // These are harder for her to change, so they're offered only when none of those would do.
  last_resorts = [(Input.efficiency, 1), (Input.move_minutes, -1)]
  last_resorts.filter_map(((input, direction)) => nearest(entered, shown_in, input, direction))
}

pub fn would_sundays_help(entered: Field) -> Bool {
  entered.sundays_off and has_date(Field { ..entered, sundays_off: false })
}

fn nearest(entered: Field, shown_in: Units, input: Input, direction: Int) -> Remedy? {
  scale = shown_in.scale(input)
  var amount = scale.nudged(entered.get(input), direction)
  while input.allows(amount) {
    if has_date(entered.changed(input, amount)) {
      return Remedy { label: describe(input, scale.text(amount)), input, amount }
    }

    amount = scale.nudged(amount, direction)
  }

  none
}

fn has_date(entered: Field) -> Bool { planner.latest_start(entered.model()) is not none }

fn describe(input: Input, amount: Str) -> Text {
  match input {
    :set_hours => "Move every {amount}"
    :rate => "Sprinkle at {amount}"
    :strips => "Water only {amount} strips"
    :efficiency => "Get {amount} to the soil"
    :move_minutes => "Make each move in {amount}"
    else => "{input.label}: {amount}"
  }
}
