import ./hourly { ManyStrips, Sample, Season, WideSample }
import ./line { Line }
import ./model { Cutting }

// The soil has ten days' water to spare on Monday morning, and the last strip is three days away.
const small = Model {
  line: Line { strips: 4, set_hours: 24, sundays_off: false },
  checked_on: 0,
  capacity: 400,
  stress_line: 100,
  starting_water: 340,
  hourly_use: 1,
  set_water: 120,
}

const resting = Model { ..small, line: Line { ..small.line, sundays_off: true } }

test "the last strip may reach the stress line, but not pass it" {
  expect latest_start(small) == 7
  expect latest_start(Model { ..small, starting_water: 339 }) == 6
}

test "a start that would fall on a Sunday off goes back to Saturday" {
  expect latest_start(Model { ..resting, starting_water: 339 }) == 5
}

test "there's no day if the line can't reach the last strip in time" {
  expect latest_start(Model { ..small, starting_water: 172 }) == 0
  expect latest_start(Model { ..small, starting_water: 171 }) is none
  expect latest_start(Model { ..small, starting_water: 99 }) is none
}

test "there's no day if each round loses even a drop" {
  expect latest_start(Model { ..small, set_water: 96 }) == 7
  expect latest_start(Model { ..small, set_water: 95 }) is none
  expect latest_start(Model { ..resting, set_water: 111 }) is none
}

test "sets that cover an average round but not a long one need an earlier start" {
  expect latest_start(resting) == 7
  expect latest_start(Model { ..resting, set_water: 112 }) == 5
}

test "the answer matches trying every day, hour by hour" (sample: Sample) {
  set_time_limit(120s)
  model = sample.model()
  var latest: Int? = none

  // No sample has 20 days' water, and the slowest loss shows within 1,000 rounds.
  for start in reverse model.checked_on..model.checked_on + 20 {
    if lasts(model, start, 10) and lasts(model, start, 1000) {
      latest = start
      break
    }
  }

  expect latest_start(model) == latest
}

// No wide sample can wait 7 days. One that falls behind loses an hour's water or more each round,
// and has at most 96 to lose, besides a Sunday's.
fn wide_answer(model: Model) -> Int? {
  for start in reverse model.checked_on..=model.checked_on + 7 {
    if lasts(model, start, 2) and lasts(model, start, 130) { return start }
  }

  none
}

test "so does the answer for a wide field" (sample: WideSample, strips: ManyStrips) {
  set_time_limit(120s)
  model = sample.model(strips)
  expect latest_start(model) == wide_answer(model)
}

test "so does the answer for 16 and 48 strips, when the sets only just keep pace with Sundays off" {
  set_time_limit(120s)
  (strips, set_hours) = each((16, 12), (16, 11), (48, 5), (48, 47))
  var brought_forward = 0
  for weekday in 0..7 {
    sample = WideSample {
      weekday,
      set_hours,
      sundays_off: true,
      set_margin: 0,
      soil_margin: 48,
      start_margin: 48,
    }

    model = sample.model(strips)
    latest = wide_answer(model)
    expect latest_start(model) == latest
    if latest is some(day) and day < count_back(model).last_day { brought_forward += 1 }
  }

  // These are here for the case in which a later round decides the day.
  expect brought_forward > 0
}

fn lasts(model: Model, start: Int, rounds: Int) -> Bool {
  hourly.visits(model, start, rounds).all(visit => visit.remaining >= model.stress_line)
}

fn hourly_verdict(model: Model) -> Verdict {
  cutting = model.cutting else panic("there's no cutting")
  if lasts_until_cut(Model { ..model, set_water: 0 }, model.checked_on) { return :needs_no_water }
  var verdict = Verdict.cannot_keep_up, bad_days = List<Int>()
  for day in model.checked_on..=cutting.day {
    if model.line.sundays_off and day % 7 == 6 { continue }
    if lasts_until_cut(model, day) { verdict = :start(day, bad_days) } else { bad_days.push(day) }
  }

  verdict
}

fn lasts_until_cut(model: Model, start: Int) -> Bool {
  not hourly.at_cutting(model, start).any(strip => strip.was_short)
}

test "with a cutting, the verdict matches trying every day, hour by hour" (
  sample: Sample,
  season: Season,
) {
  set_time_limit(120s)
  model = season.applied_to(sample.model())
  expect decide(model) == hourly_verdict(model)
}

test "so does the verdict for a wide field" (
  sample: WideSample,
  strips: ManyStrips,
  season: Season,
) {
  set_time_limit(120s)
  model = season.applied_to(sample.model(strips))
  expect decide(model) == hourly_verdict(model)
}

test "so does each kind of verdict, as the cutting moves through a month" {
  sundays_off = each(false, true)
  var verdicts = List<Verdict>()
  for day in 1..=30 {
    for (set_hours, dry_days) in [(35, 0), (35, 4), (35, 6), (35, 14), (48, 2), (48, 3)] {
      line = Line { strips: 4, set_hours, sundays_off }
      model = Model {
        ..small,
        line,
        set_water: 7 * set_hours - 75,
        cutting: Cutting { day, dry_days },
      }

      verdicts.push(hourly_verdict(model))
      expect decide(model) == verdicts.last()
    }
  }

  expect verdicts.has(:needs_no_water) and verdicts.has(:cannot_keep_up)
  expect verdicts.any(it => it is :start(_, [])) and verdicts.any(it => it is :start(_, [_, _, ..]))
}

test "no water is needed if the soil ends on the stress line, but not a drop below it" {
  cut = Model { ..small, cutting: Cutting { day: 10, dry_days: 0 } }
  expect decide(cut) == :needs_no_water
  expect decide(Model { ..cut, starting_water: 339 }) == :start(6, [])
}

test "the strips that are named as short are those that are, in any hour" (
  sample: Sample,
  season: Season,
  delay: u8,
) {
  model = season.applied_to(sample.model())
  start = model.checked_on + delay % 30
  named = short_strips(model, start)
  for strip, slow in hourly.at_cutting(model, start) { expect named.has(strip) == slow.was_short }
}
