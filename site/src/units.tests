test "the example reads in both systems" {
  example = field.example(field.monday)
  expect Input.all.map(input => Units.us.input_text(input, example.get(input))).join("; ")
    == "2.00 in/ft; 95%; Mon, Mar 1; 4.00 ft; 0.24 in/day; 55%; 0.32 in/h; 75%; 12 h; 60 min; 16"
  expect Input.all.map(input => Units.metric.input_text(input, example.get(input))).join("; ")
    == "167 mm/m; 95%; Mon, Mar 1; 1.22 m; 6.1 mm/day; 55%; 8.1 mm/h; 75%; 12 h; 60 min; 16"
}

test "the same length typed in either system is the same amount" {
  expect Units.us.read(:rate, "0.5", 0) == 12_700
    and Units.metric.read(:rate, " 12,7 ", 0) == 12_700
  expect Units.us.read(:storage, "1.8", 0) == 900 and Units.metric.read(:storage, "150", 0) == 900
}

test "what isn't a number in range is refused" {
  expect Units.us.read(
    :rate,
    each("", "fast", "-0.3", "0", "1.01", "9223372036.85", "1e300", "NaN", "inf"),
    inch,
  ) is none
}

test "retyping what's shown changes nothing" (units: Units, input: Input, offset: u32) {
  amount = input.least + Int(offset) % (input.most - input.least + 1)
  expect units.read(input, units.scale(input).number(amount), amount) == amount
}

test "each limit can be typed as it's shown" (units: Units, input: Input) {
  scale = units.scale(input)
  for limit in [input.least, input.most] {
    expect units.read(input, scale.number(limit), -1000) is some(amount)
      and input.allows(amount)
      and scale.number(amount) == scale.number(limit)
  }
}

test "a nudge goes to the next round figure" {
  scale = Units.metric.scale(:root_depth)
  expect [-1, 0, 1].map(steps => scale.nudged(4 * foot, steps)) == [1_200_000, 4 * foot, 1_250_000]
}

expect Units.us.water(-inch * drops_per_micrometer / 20) == "−0.05 in"
expect Units.us.gap(1) == "less than 0.01 in"

// An inch is 25,400 micrometers, and storage is in 6,000ths.
test "a typed figure is held exactly, in each input's own unit" {
  (input, typed_us, held_us, typed_metric, held_metric) = each(
    (Input.storage, "1.37", 685, "137", 822),
    (Input.root_depth, "2.53", 771_144, "2.53", 2_530_000),
    (Input.daily_use, "0.29", 7366, "2.9", 2900),
    (Input.rate, "0.57", 14_478, "5.7", 5700),
    (Input.fullness, "71", 71, "71", 71),
    (Input.allowance, "41", 41, "41", 41),
    (Input.efficiency, "83", 83, "83", 83),
    (Input.set_hours, "23", 23, "23", 23),
    (Input.move_minutes, "37", 37, "37", 37),
    (Input.strips, "47", 47, "47", 47),
  )
  expect Units.us.read(input, typed_us, input.least) == held_us
  expect Units.metric.read(input, typed_metric, input.least) == held_metric
}

test "a typed figure is rounded to the nearest that can be shown" {
  expect Units.us.read(:rate, "0.314", inch) == 31 * 254
  expect Units.us.read(:rate, "0.316", inch) == 32 * 254
}

test "a figure that's one last digit past a limit is refused" {
  (units, input) = (each(Units.all), each(Input.all))
  scale = units.scale(input)
  typed = scale.number(each(input.least - scale.tick, input.most + scale.tick))
  expect units.read(input, typed.replace("−", "-"), input.least) is none
}

test "a typed figure that's halfway between two is always rounded up" {
  for hundredths in 2..60 {
    expect Units.us.read(:daily_use, "0.{hundredths.zero_pad(2)}5", 0) == (hundredths + 1) * 254
    expect Units.us.read(:daily_use, "0.{hundredths.zero_pad(2)}499", 0) == hundredths * 254
  }
}
