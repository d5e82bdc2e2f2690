test "the example reads in both systems" {
  example = field.example(field.monday)
  expect Input.all.map(input => Units.us.input_text(input, example.get(input))).join("; ")
    == "2.00 in/ft; 95%; Mon, Mar 1; 4.00 ft; 0.24 in/day; 55%; None; 4; 0.32 in/h; 75%; 12 h; 60 min; 16"
  expect Input.all.map(input => Units.metric.input_text(input, example.get(input))).join("; ")
    == "167 mm/m; 95%; Mon, Mar 1; 1.22 m; 6.1 mm/day; 55%; None; 4; 8.1 mm/h; 75%; 12 h; 60 min; 16"
}

test "the same length typed in either system is the same amount" {
  expect Units.us.read(:rate, "0.5", 0) == 12_700
    and Units.metric.read(:rate, " 12,7 ", 0) == 12_700
  expect Units.us.read(:storage, "1.8", 0) == 900 and Units.metric.read(:storage, "150", 0) == 900
}

test "what isn't a number in range is refused" {
  expect Units.us.read(
    :rate,
    each("", "fast", "-0.3", "0", "1.01", "9223372036.85", "1e300", "NaN", "inf"),
    inch,
  ) is none
}

// A keyboard has a hyphen for a minus sign.
fn keyed(shown: Str) -> Text { shown.replace("−", "-") }

test "retyping what's shown changes nothing" (units: Units, input: Input, offset: u32) {
  amount = input.least + Int(offset) % (input.most - input.least + 1)
  expect units.read(input, keyed(units.scale(input).number(amount)), amount) == amount
}

test "each limit can be typed as it's shown" (units: Units, input: Input) {
  scale = units.scale(input)
  for limit in [input.least, input.most] {
    expect units.read(input, keyed(scale.number(limit)), -1000) is some(amount)
      and input.allows(amount)
      and scale.number(amount) == scale.number(limit)
  }
}

test "a nudge goes to the next round figure" {
  scale = Units.metric.scale(:root_depth)
  expect [-1, 0, 1].map(steps => scale.nudged(4 * foot, steps)) == [1_200_000, 4 * foot, 1_250_000]
}

expect Units.us.water(-inch * drops_per_micrometer / 20) == "−0.05 in"
expect Units.us.gap(1) == "less than 0.01 in"

// An inch is 25,400 micrometers, and storage is in 6,000ths.
test "a typed figure is held exactly, in each input's own unit" {
  (input, typed_us, held_us, typed_metric, held_metric) = each(
    (Input.storage, "1.37", 685, "137", 822),
    (Input.root_depth, "2.53", 771_144, "2.53", 2_530_000),
    (Input.daily_use, "0.29", 7366, "2.9", 2900),
    (Input.rate, "0.57", 14_478, "5.7", 5700),
    (Input.fullness, "71", 71, "71", 71),
    (Input.allowance, "41", 41, "41", 41),
    (Input.efficiency, "83", 83, "83", 83),
    (Input.set_hours, "23", 23, "23", 23),
    (Input.move_minutes, "37", 37, "37", 37),
    (Input.strips, "47", 47, "47", 47),
  )
  expect Units.us.read(input, typed_us, input.least) == held_us
  expect Units.metric.read(input, typed_metric, input.least) == held_metric
}

test "a figure that's one last digit past a limit is refused" {
  (units, input) = (each(Units.all), each(Input.all))
  scale = units.scale(input)
  typed = scale.number(each(input.least - scale.tick, input.most + scale.tick))
  expect units.read(input, keyed(typed), input.least) is none
}

// A figure of so many ticks, with more digits after its last place.
fn with_tail(scale: Scale, ticks: Int, tail: Str) -> Text {
  "{scale.number(ticks * scale.tick)}{if scale.places == 0 { "." } else { "" }}{tail}"
}

test "every figure that a box can show is taken, and any between two is refused by naming them" {
  (units, input) = (each(Units.all), each(Input.all.filter(it => not it.is_date())))
  (scale, zeros) = (units.scale(input), "0".repeat(30))
  (least, most) = (scale.ticks(input.least), scale.ticks(input.most))
  for ticks in 0..=most + 1 {
    (shown, next) = (scale.number(ticks * scale.tick), scale.number((ticks + 1) * scale.tick))
    for tail in ["", "0", zeros] {
      taken = units.read(input, with_tail(scale, ticks, tail), input.least)
      expect taken.map(amount => scale.number(amount))
        == if least <= ticks <= most { some(shown) } else { none }
    }

    for tail in ["1", "50", "{zeros}1", "9".repeat(30)] {
      typed = with_tail(scale, ticks, tail)
      expect units.read(input, typed, ticks * scale.tick) is none
      expect units.refusal(input, typed)
        == if least <= ticks < most {
          "Too many decimal places. Enter {shown} or {next}."
        } else {
          "Enter a number from {scale.number(input.least)} to {scale.text(input.most)}."
        }
    }
  }
}

test "a figure is judged by its value, however it's written" {
  for typed in ["+.24", "00,2400", "24e-2", "0.024E1"] {
    expect Units.us.read(:daily_use, typed, inch / 2) == 24 * 254
  }

  for typed in [" +.244 ", "00,2440", "244e-3", "0.0244E1"] {
    expect Units.us.read(:daily_use, typed, inch / 2) is none
    expect Units.us.refusal(:daily_use, typed) == "Too many decimal places. Enter 0.24 or 0.25."
  }

  for typed in ["", ".", "1.2.3", "-0.001", "-5.5", "1e300", "{"9".repeat(30)}.5"] {
    expect Units.us.read(:fullness, typed, 50) is none
    expect Units.us.refusal(:fullness, typed) == "Enter a number from 0 to 100%."
  }

  expect Units.us.refusal(:fullness, "1e-99999999999999999999")
    == "Too many decimal places. Enter 0 or 1."
}
