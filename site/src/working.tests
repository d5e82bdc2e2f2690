import ./field { Dials, foot, inch, monday }
import ./hourly { Season }

const example = field.example(monday)
const resting = Field { ..example, sundays_off: true }

fn sums(entered: Field, shown_in: Units = :us) -> List<Text> {
  Working(entered, shown_in).steps.map(it => {
    pieces = it.sum.map(piece => match piece {
      :words(words) => words
      :term(term) => term.text
    })

    "{pieces.join("")} {it.sign()} {it.outcome.text}"
  })
}

fn problem(entered: Field) -> Text {
  steps = Working(entered, :us)
  at = steps.failure() else return "none"
  "{at + 1}: {steps.steps[at].problem else ""}"
}

test "the example's working is as it was done by hand" {
  expect sums(example) == [
    "2.00 in/ft × 4.00 ft = 8.00 in",
    "8.00 in × (100% − 55%) = 3.60 in",
    "8.00 in × 95% = 7.60 in",
    "7.60 in − 3.60 in = 4.00 in",
    "4.00 in ÷ 0.24 in/day = 16 days 16 h",
    "6 am on Mon, Mar 1 + 16 days 16 h = Wed, Mar 17, 10 pm",
    "(16 − 1) × 12 h = 7 days 12 h",
    "Wed, Mar 17, 10 pm − 7 days 12 h = Wed, Mar 10, 10 am",
    "last 6 am up to Wed, Mar 10, 10 am = Wed, Mar 10",
    "0.32 in/h × (12 h − 60 min) × 75% = 2.64 in",
    "16 × 12 h = 8 days",
    "8 days × 0.24 in/day = 1.92 in",
    "2.64 in − 1.92 in = 0.72 in",
    "8.00 in − 3.60 in − 1.92 in = 2.48 in",
    "Wed, Mar 10, with 0.72 in and 2.48 in left over = Wed, Mar 10",
  ]
}

test "Sundays off get their own steps" {
  expect sums(resting)[7..17] == [
    "Sundays off in 7 days 12 h of moves up to Wed, Mar 17, 10 pm = 1 day",
    "Wed, Mar 17, 10 pm − 7 days 12 h − 1 day = Tue, Mar 9, 10 am",
    "last 6 am up to Tue, Mar 9, 10 am = Tue, Mar 9",
    "0.32 in/h × (12 h − 60 min) × 75% = 2.64 in",
    "16 × 12 h = 8 days",
    "8 days × 0.24 in/day × 7 ÷ 6 for Sundays off = 2.24 in",
    "2.64 in − 2.24 in = 0.40 in",
    "8 days + 2 days for Sundays off = 10 days",
    "10 days × 0.24 in/day = 2.40 in",
    "8.00 in − 3.60 in − 2.40 in = 2.00 in",
  ]
}

test "a deadline on a Sunday off goes back to Saturday" {
  expect sums(Field { ..resting, checked_on: monday + 4 })[6]
    == "last working hour before Sun, Mar 21, 10 pm = Sat, Mar 20, 11 pm"
}

test "a sum with a rounded figure doesn't claim to be exact" {
  expect sums(example, shown_in: :metric)[0] == "167 mm/m × 1.22 m ≈ 203.2 mm"
}

test "the working's depths are right in millimeters too" {
  metric = sums(example, shown_in: :metric)
  expect metric[1..5] + metric[9..14] == [
    "203.2 mm × (100% − 55%) ≈ 91.4 mm",
    "203.2 mm × 95% ≈ 193.0 mm",
    "193.0 mm − 91.4 mm ≈ 101.6 mm",
    "101.6 mm ÷ 6.1 mm/day ≈ 16 days 16 h",
    "8.1 mm/h × (12 h − 60 min) × 75% ≈ 67.1 mm",
    "16 × 12 h = 8 days",
    "8 days × 6.1 mm/day ≈ 48.8 mm",
    "67.1 mm − 48.8 mm ≈ 18.3 mm",
    "203.2 mm − 91.4 mm − 48.8 mm ≈ 63.0 mm",
  ]
}

test "a sum of exact figures doesn't claim to be exact if its result is rounded" {
  expect sums(Field { ..example, daily_use: inch * 23 / 100 })[4]
    == "4.00 in ÷ 0.23 in/day ≈ 17 days 9 h"
  expect sums(Field { ..example, rate: inch / 4 })[9]
    == "0.25 in/h × (12 h − 60 min) × 75% ≈ 2.06 in"
}

test "each way of failing points to its own step" {
  expect problem(Field { ..example, fullness: 40 })
    == "4: The soil is already 0.40 in below the stress line."
  expect problem(Field { ..example, fullness: 60 })
    == "8: To reach the last strip in time, the line would have "
      + "to set out 2 days 12 h before the first morning that it could (Mon, Mar 1)."
  expect problem(Field { ..example, rate: inch / 5 })
    == "13: A set doesn't put back what the hay uses, so every strip loses 0.27 in a round."
  expect problem(Field { ..example, root_depth: foot * 17 / 10, fullness: 100 })
    == "14: Even a full soil runs 0.05 in short before the line comes back."
  expect problem(Field {
    ..resting,
    rate: inch * 28 / 100,
    efficiency: 73,
    fullness: 71,
    checked_on: monday + 3,
  }) == "18: The rounds with an extra Sunday leave a strip short before the others make it up."
}

// Every step that fails. The page has to point to the first.
fn problems(entered: Field) -> List<Text> {
  var found = List<Text>()
  for at, shown in Working(entered, :us).steps {
    if shown.problem is some(words) { found.push("{at + 1}: {words}") }
  }

  expect found.first() == problem(entered)
  found
}

fn sets_out(number: Int, sooner: Str, first_morning: Str = "Mon, Mar 1") -> Text {
  "{number}: To reach the last strip in time, the line would have to set out "
    + "{sooner} before the first morning that it could ({first_morning})."
}

fn loses(number: Int, depth: Str) -> Text {
  "{number}: A set doesn't put back what the hay uses, so every strip loses {depth} a round."
}

fn runs_short(number: Int, depth: Str) -> Text {
  "{number}: Even a full soil runs {depth} short before the line comes back."
}

test "each way of failing counts Sundays off" {
  expect problems(Field { ..resting, fullness: 40 })
    == ["4: The soil is already 0.40 in below the stress line."]

  // The last strip has five days' water, and the line would have to set out on Thursday at 6 pm.
  expect problems(Field { ..resting, fullness: 60 }) == [sets_out(9, "3 days 12 h")]

  // These two would get a date if she worked on Sundays.
  expect problems(Field { ..resting, rate: inch / 4 }) == [loses(14, "0.18 in")]
  expect problems(Field { ..resting, root_depth: 2 * foot, fullness: 100 })
    == [runs_short(17, "0.20 in")]
}

test "a line that's too late allows for a deadline or a soil check on a Sunday off" {
  late = Field { ..resting, fullness: 60 }

  // This is from Friday at 11 am to Tuesday, and then from Wednesday at 6 pm to Monday.
  expect problems(Field { ..late, checked_on: monday + 1 })
    == [sets_out(10, "3 days 19 h", first_morning: "Tue, Mar 2")]
  expect problems(Field { ..late, checked_on: monday + 6 })
    == [sets_out(9, "4 days 12 h", first_morning: "Mon, Mar 8")]
}

test "when several steps fail, each is marked and the first is pointed to" {
  weak = Field { ..example, rate: inch / 5 }
  expect problems(Field { ..weak, fullness: 40 })
    == ["4: The soil is already 0.40 in below the stress line.", loses(8, "0.27 in")]
  expect problems(Field { ..weak, root_depth: foot * 17 / 10, fullness: 100 })
    == [loses(13, "0.27 in"), runs_short(14, "0.05 in")]
  expect problems(Field { ..weak, root_depth: foot })
    == [sets_out(8, "3 days 8 h"), loses(12, "0.27 in"), runs_short(13, "0.82 in")]
  expect problems(Field { ..weak, root_depth: foot, sundays_off: true })
    == [sets_out(9, "4 days 8 h"), loses(13, "0.59 in"), runs_short(16, "1.30 in")]
}

test "a step that comes out at exactly nothing doesn't fail, and one a hair under does" {
  expect problems(Field { ..example, fullness: 45 }) == [sets_out(8, "7 days 12 h")]

  even = Field { ..example, rate: inch * 16 / 100, efficiency: 100, move_minutes: 0 }
  expect problem(even) == "none"
  expect problems(Field { ..even, rate: even.rate - 1 }) == [loses(13, "less than 0.01 in")]

  shallow = Field { ..example, fullness: 100, allowance: 24 }
  expect problem(shallow) == "none"
  expect problems(Field { ..shallow, root_depth: 4 * foot - 1 })
    == [runs_short(14, "less than 0.01 in")]
}

fn expect_agreement(entered: Field) {
  start = planner.latest_start(entered.model())
  for shown_in in Units.all {
    steps = Working(entered, shown_in)
    expect (steps.failure() is none)
      == (start is not none or planner.lasts_unwatered(entered.model()))
    if start is some(day) { expect steps.term(:start)?.text == short_day(day) }
  }
}

test "in either units, a step fails just when there's no date" (dials: Dials, sundays_off: Bool) {
  expect_agreement(field.dialed(dials, sundays_off))
}

test "that holds with a cutting" (dials: Dials, sundays_off: Bool, season: Season) {
  expect_agreement(field.cut(field.dialed(dials, sundays_off), season.days))
}

test "that holds on both sides of each limit, as one input runs through its range" {
  input =
    each(Input.storage, Input.fullness, Input.daily_use, Input.rate, Input.set_hours, Input.strips)
  tight = Field { ..example, sundays_off: each(false, true), fullness: each(71, 100) }
  for amount in input.least..=input.most by Units.metric.scale(input).tick {
    expect_agreement(tight.changed(input, amount))
  }
}

test "it also holds with the inputs at their limits, in every combination" {
  set_time_limit(120s)
  var corner = Field { ..example, sundays_off: each(false, true) }
  for bits in 0..(1 << Input.all.size) {
    for index, input in Input.all {
      corner =
        corner.changed(input, if ((bits >> index) & 1) == 0 { input.least } else { input.most })
    }

    // Neither of a cutting's own limits counts, so they stand for the nearest that do.
    expect_agreement(corner)
    expect_agreement(field.cut(corner, if corner.cutting == Input.cutting.least { 1 } else { 90 }))
  }
}

const june = field.example(field.june_monday)
const cut_july_5 = field.cut(june, 28)

fn sentence(entered: Field, figure: Figure) -> Text? {
  Working(entered, :us).steps.first_where(it => it.outcome.figure == figure)?.sentence
}

test "the working for a cutting is as it was done by hand" {
  expect sums(cut_july_5)[..9] == sums(june)[..9]
  expect sums(cut_july_5)[9..] == [
    "6 am on Mon, Jul 5 = Mon, Jul 5, 6 am",
    "Mon, Jul 5, 6 am − 4 dry days = Thu, Jul 1, 6 am",
    "Mon, Jul 5, 6 am − 6 am on Mon, Jun 7 = 28 days",
    "28 days × 0.24 in/day − 4.00 in = 2.72 in",
    "0.32 in/h × (12 h − 60 min) × 75% = 2.64 in",
    "Wed, Jun 16, with sets of 2.64 in until Thu, Jul 1, 6 am to make up 2.72 in = Tue, Jun 15",
    "whole sets of 12 h from Tue, Jun 15 to Thu, Jul 1, 6 am = 32 sets",
    "driest of 16 strips, after 32 sets of 2.64 in to make up 2.72 in each = strip 1",
    "2 sets on strip 1 × 2.64 in = 5.28 in",
    "28 days × 0.24 in/day on strip 1 = 6.72 in",
    "the part of 5.28 in that finds no room under 8.00 in = 1.04 in",
    "7.60 in + 5.28 in irrigation − 6.72 in crop use − 1.04 in drainage = 5.12 in",
  ]
  expect sentence(cut_july_5, :sets)
    == "The line has time for this many sets. The last is strip 16's in round 2, from Wed, Jun 30, 6 pm."
  expect sums(cut_july_5, shown_in: :metric).last()
    == "193.0 mm + 134.2 mm irrigation − 170.7 mm crop use − 26.5 mm drainage ≈ 130.0 mm"
}

test "the working says why a cutting brings the date forward" {
  expect sentence(cut_july_5, :start)
    == "To last until the cutting, the line has to start sooner. From Wed, Jun 16, the water would "
      + "go off too soon for strip 15's set in round 2, leaving it 0.08 in short at the cutting."
  expect sentence(field.cut(june, 90), :start)
    == "Followed up to the cutting, every strip lasts. So the day stands."
}

test "it doesn't blame the dry days for a long round" {
  slow = Field {
    ..resting,
    checked_on: monday + 3,
    rate: inch * 28 / 100,
    efficiency: 73,
    dry_days: 0,
  }

  expect sentence(field.cut(slow, 40), :start)
    == "To last until the cutting, the line has to start sooner. From Fri, Mar 12, strip 16 would "
      + "be 0.11 in short when the line reached it in round 2."
}

test "a set isn't made if a Sunday off would put its move after the water goes off" {
  cut_june_24 = field.cut(june, 17)
  expect Working(cut_june_24, :us).term(:start)?.text == "Sat, Jun 12"
  rested = Field { ..cut_june_24, sundays_off: true }
  expect [Figure.start, :driest, :driest_water].filter_map(
    it => Working(rested, :us).term(it)?.text
  ) == ["Thu, Jun 10", "strip 2", "4.76 in"]
  expect sentence(rested, :sets)
    == "The line has time for this many sets. The last is strip 1's in round 2, from Sat, Jun 19, 6 am."
}

test "of the strips that tie for driest, the working names the last" {
  thirsty = Field { ..cut_july_5, fullness: 100, daily_use: inch * 34 / 100 }
  expect sentence(thirsty, :driest_water)
    == "So strip 16, the driest, holds this much at the cutting."
  expect sums(thirsty).last()
    == "8.00 in + 5.28 in irrigation − 9.52 in crop use − 0.00 in drainage = 3.76 in"
}

test "if no water is needed, the working counts back to no start" {
  expect sums(field.cut(june, 16))[6..] == [
    "6 am on Wed, Jun 23 = Wed, Jun 23, 6 am",
    "Wed, Jun 23, 6 am − 4 dry days = Sat, Jun 19, 6 am",
    "Wed, Jun 23, 6 am − 6 am on Mon, Jun 7 = 16 days",
    "7.60 in − 16 days × 0.24 in/day = 3.76 in",
    "3.76 in − 3.60 in = 0.16 in",
  ]
}

test "with a cutting, each way of failing points to its own step" {
  expect problems(Field { ..cut_july_5, fullness: 40 })
    == ["4: The soil is already 0.40 in below the stress line."]
  expect problems(Field { ..cut_july_5, fullness: 60 })
    == [sets_out(8, "2 days 12 h", first_morning: "Mon, Jun 7")]

  // Strip 1 is last filled on June 23, with 2.75 in to spare, and then uses 2.88 in.
  expect problems(Field { ..cut_july_5, root_depth: foot * 5 / 2 }) == [
    "15: No start lasts until the cutting. From Mon, Jun 7, the water would go off too soon for "
      + "strip 1's set in round 4, leaving it 0.13 in short at the cutting.",
  ]
}
