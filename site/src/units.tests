test "the example reads in both systems" {
  example = field.example(field.monday)
  expect Input.all.map(input => Units.us.input_text(input, example.get(input))).join("; ")
    == "2.00 in/ft; 95%; Mon, Mar 1; 4.00 ft; 0.24 in/day; 55%; 0.32 in/h; 75%; 12 h; 60 min; 16"
  expect Input.all.map(input => Units.metric.input_text(input, example.get(input))).join("; ")
    == "167 mm/m; 95%; Mon, Mar 1; 1.22 m; 6.1 mm/day; 55%; 8.1 mm/h; 75%; 12 h; 60 min; 16"
}

test "the same length typed in either system is the same amount" {
  expect Units.us.read(:rate, "0.5", 0) == 12_700
    and Units.metric.read(:rate, " 12,7 ", 0) == 12_700
  expect Units.us.read(:storage, "1.8", 0) == 900 and Units.metric.read(:storage, "150", 0) == 900
}

test "what isn't a number in range is refused" {
  expect Units.us.read(:rate, each("", "fast", "-0.3", "0", "1.01", "1e300", "NaN", "inf"), inch)
    is none
}

test "retyping what's shown changes nothing" (units: Units, input: Input, offset: u32) {
  amount = input.least + Int(offset) % (input.most - input.least + 1)
  expect units.read(input, units.scale(input).number(amount), amount) == amount
}

test "each limit can be typed as it's shown" (units: Units, input: Input) {
  scale = units.scale(input)
  for limit in [input.least, input.most] {
    expect units.read(input, scale.number(limit), -1000) is some(amount)
      and input.allows(amount)
      and scale.number(amount) == scale.number(limit)
  }
}

test "a nudge goes to the next round figure" {
  scale = Units.metric.scale(:root_depth)
  expect [-1, 0, 1].map(steps => scale.nudged(4 * foot, steps)) == [1_200_000, 4 * foot, 1_250_000]
}

expect Units.us.water(-inch * drops_per_micrometer / 20) == "−0.05 in"
expect Units.us.gap(1) == "less than 0.01 in"
