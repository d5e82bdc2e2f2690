pub const first_plan = "units=in&storage=2.00&moisture=95&checked=2027-06-07&roots=4.00&use=0.24"
  + "&usable=55&cutting=none&dry=4&rate=0.32&reaches=75&hours=12&move=60&strips=16&sundays=work"

pub const metric_plan = "units=mm&storage=150&moisture=90&checked=2027-06-07&roots=1.20&use=5.5"
  + "&usable=50&cutting=2027-07-02&dry=3&rate=9.0&reaches=70&hours=12&move=45&strips=14&sundays=off"

const example = Plan { entered: field.example(field.june_monday), shown_in: :us }

const metric = Plan {
  entered: Field {
    storage: 900,
    fullness: 90,
    checked_on: field.june_monday,
    root_depth: 1_200_000,
    daily_use: 5500,
    allowance: 50,
    cutting: field.june_monday + 25,
    dry_days: 3,
    rate: 9000,
    efficiency: 70,
    set_hours: 12,
    move_minutes: 45,
    strips: 14,
    sundays_off: true,
  },
  shown_in: :metric,
}

test "a plan is written as its boxes show it" {
  expect example.text() == first_plan
  expect metric.text() == metric_plan
}

test "a plan is read exactly" {
  expect read(first_plan) == example
  expect read(metric_plan) == metric
}

// The same plan with one name's value changed, by a part such as "strips=12".
pub fn altered(plan: Str, part: Str) -> Text {
  plan.split('&')
    .list()
    .map(it => Text(if it.cut('=').0 == part.cut('=').0 { part } else { it }))
    .join("&")
}

test "order doesn't matter, and unknown names are ignored" {
  backward = first_plan.split('&').list().reversed().join("&")
  extra = each("", "&from=barn", "&from=a&from=b", "&&=&Roots=1&%", "&note=a%26roots%3D3")
  expect read("{backward}{extra}") == example
}

test "a figure can be written in any way that it could be typed" {
  part = each("use=0.240", "use=0,24", "use=0%2C24", "use=+.24", "use=%200.24", "use=0.0024e+2")
  expect read(altered(first_plan, part)) == example
}

test "a name that's missing, repeated or empty is named, ahead of any later one" {
  parts = first_plan.split('&').list()
  at = each(0..15)
  (before, part, after) = (parts[..at].join("&"), parts[at], parts[at + 1..].join("&"))
  wanted = part.cut('=').0
  for wrong in ["", "{part}&{part}", "{part}&{wanted}", "{wanted}=", "{wanted}=x"] {
    for plan in ["{before}&{wrong}&{after}", "{wrong}&{before}"] {
      expect read(plan) fails BadLink { name } and name == wanted
    }
  }
}

test "a value that couldn't be entered on the page is refused" {
  part = each(
    "units=cm",
    "units=IN",
    "storage=150",
    "moisture=101",
    "checked=2027-02-30",
    "checked=1999-12-31",
    "checked=2100-01-01",
    "checked=none",
    "checked=20979",
    "roots=11.00",
    "roots=0.49",
    "use=0.244",
    "cutting=0027-07-05",
    "cutting=0999-12-31",
    "cutting=10000-01-01",
    "cutting=2027-7-5",
    "dry=15",
    "dry=-1",
    "hours=12.5",
    "strips=1",
    "strips=16+",
    "strips=99999999999999999999",
    "sundays=on",
  )
  expect read(altered(first_plan, part)) fails BadLink { name } and name == part.cut('=').0
}

test "a value at a limit is taken, and written as it was given" {
  part = each(
    "storage=33",
    "storage=333",
    "checked=2000-01-01",
    "checked=2099-12-31",
    "roots=0.15",
    "roots=3.05",
    "use=0.5",
    "use=15.2",
    "cutting=1000-01-01",
    "cutting=9999-12-31",
    "rate=0.5",
    "rate=25.4",
  )
  expect read(altered(metric_plan, part)).text() == altered(metric_plan, part)
}

// The example with 3 ft roots, as it shows in millimeters.
pub const rounded_plan = "units=mm&storage=167&moisture=95&checked=2027-06-07&roots=0.91&use=6.1"
  + "&usable=55&cutting=none&dry=4&rate=8.1&reaches=75&hours=12&move=60&strips=16&sundays=work"

pub const exact_amounts = "exact_storage=1000&exact_roots=914400&exact_use=6096&exact_rate=8128"

test "any plan is read back exactly, in either units" (
  dials: field.Dials,
  sundays_off: Bool,
  shown_in: Units,
  days_to_cutting: u8?,
) {
  dialed = field.dialed(dials, sundays_off)
  cutting = days_to_cutting.map(days => dialed.checked_on + days - 100)
  plan = Plan { entered: Field { ..dialed, cutting }, shown_in }
  expect read(plan.text()) == plan
}

test "every figure that can be typed in one system is read back from a link in the other" {
  (typed_in, shown_in) = each((Units.us, Units.metric), (Units.metric, Units.us))
  input = each(Input.storage, :root_depth, :daily_use, :rate)
  scale = typed_in.scale(input)
  for ticks in scale.ticks(input.least)..=scale.ticks(input.most) {
    plan = Plan { entered: example.entered.changed(input, ticks * scale.tick), shown_in }
    expect read(plan.text()) == plan
  }
}

test "a figure that's altered is taken as it's written, and the others stay exact" {
  plan = read(altered("{rounded_plan}&{exact_amounts}", "roots=0.92"))
  expect plan.entered == example.entered.changed(:root_depth, 920_000)
}

test "an exact amount that's repeated, isn't a number or doesn't show as its figure is ignored" {
  extra = each(
    "exact_roots=914400&exact_roots=912000",
    "exact_roots=deep",
    "exact_roots=915000",
    "exact_roots=9223372036854775807",
    "exact_strips=12",
    "exact_checked=20000",
  )
  expect read("{rounded_plan}&{extra}") == read(rounded_plan)
  expect read(rounded_plan).entered.root_depth == 910_000
}

test "an exact amount can't take a figure past its limit" {
  expect read("{altered(rounded_plan, "roots=3.05")}&exact_roots=3049000").entered.root_depth
    == 3_048_000
}
