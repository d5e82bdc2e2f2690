import ./field { Dials, Field, Input }
import ./working { Working }

fn expect_causes_lit(entered: Field, input: Input, amount: Int) {
  steps = Working(entered, :metric).steps
  changed = Working(entered.changed(input, amount), :metric)
  for shown in steps {
    if changed.term(shown.outcome.figure) is some(after) and after.text != shown.outcome.text {
      expect glows(steps, shown.outcome.figure).has(:input(input))
    }
  }
}

test "a result lights up every input that can change it" (
  dials: Dials,
  sundays_off: Bool,
  input: Input,
) {
  for amount in [input.least, input.most] {
    expect_causes_lit(field.dialed(dials, sundays_off), input, amount)
  }
}

test "that holds for the example, checked on any day of the week" {
  entered = Field { ..field.example(field.monday + each(0..7)), sundays_off: each(false, true) }
  input = each(Input.all)
  for amount in [input.least, (input.least + input.most) / 2, input.most] {
    expect_causes_lit(entered, input, amount)
  }
}
