part of link

proof fn found_once(params: [Param], at: Int) {
  require 0 <= at < params.size
  require every other in 0..params.size { other == at or params[other].name != params[at].name }
  claim only_value(params, params[at].name) == params[at].value
}

// The units come first, then the 13 inputs and Sundays, and then any exact amounts.
proof fn layout(plan: Plan) {
  spec params = plan.params()
  claim params.size >= 15
  claim params[0].name == "units"
    and params[0].value == if plan.shown_in == :us { "in" } else { "mm" }
  claim params[14].name == "sundays"
    and params[14].value == if plan.entered.sundays_off { "off" } else { "work" }
  claim every at in 0..13 {
    params[at + 1].name == name_of(Input.all[at])
      and params[at + 1].value == plan.figure(Input.all[at])
  }

  claim every at in 15..params.size { params[at].name.starts_with("exact_") }
}

proof fn words_read_back(plan: Plan) {
  claim read_units(plan.params()) == plan.shown_in
  claim read_sundays_off(plan.params()) == plan.entered.sundays_off

  layout(plan)
  found_once(plan.params(), 0)
  found_once(plan.params(), 14)
}

proof fn figure_is_found(plan: Plan, input: Input) {
  claim only_value(plan.params(), name_of(input)) == plan.figure(input)

  layout(plan)
  found_once(plan.params(), Int(input) + 1)
}

proof fn exact_is_found(plan: Plan, input: Input) {
  claim if plan.is_rounded(input) {
    exact_amount(plan.params(), input) == plan.entered.get(input)
  }

  claim if not plan.is_rounded(input) { exact_amount(plan.params(), input) is none }

  // The exact amounts' names differ from each other and from the plan's, so none is repeated.
  spec params = plan.params()
  spec wanted = exact_name_of(input)
  spec rounded = Input.all.filter(it => plan.is_rounded(it))
  spec exact = rounded.map(it => Param { name: exact_name_of(it), value: plan.exact_figure(it) })
  layout(plan)
  prove params == params[..15] + exact
  prove every param in params[..15] { param.name != wanted }
  prove params[..15].count(param => param.name == wanted) == 0
  prove every other: Input { (exact_name_of(other) == wanted) == (other == input) }
  prove exact.count(param => param.name == wanted) == rounded.count(it => it == input)
  prove Input.all.count(it => it == input) == 1
  prove rounded.count(it => it == input) == if plan.is_rounded(input) { 1 } else { 0 }
  prove params.count(param => param.name == wanted) == if plan.is_rounded(input) { 1 } else { 0 }
  prove every param in params {
    param.name != wanted or param.value == plan.exact_figure(input)
  }

  prove if plan.is_rounded(input) { only_value(params, wanted) == plan.exact_figure(input) }
}

proof fn amount_reads_back(plan: Plan, input: Input) {
  require if plan.entered.cutting is some(day) { calendar.to_date(day).year >= first_full_year }
  claim read_amount(plan.params(), plan.shown_in, input) == plan.entered.get(input)

  figure_is_found(plan, input)
  if not input.is_date() {
    exact_is_found(plan, input)
    units.retyping_keeps(plan.shown_in, input, plan.entered.amount(input), plan.figure(input))
  }
}
