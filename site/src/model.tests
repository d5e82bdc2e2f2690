import ./field { Field }
import ./hourly { ManyStrips, Sample, Season, WideSample }

// The crop uses 24 a day, and the line takes a day over each of three strips.
const small = Model {
  line: Line { strips: 3, set_hours: 24, sundays_off: false },
  checked_on: 0,
  capacity: 200,
  stress_line: 100,
  starting_water: 190,
  hourly_use: 1,
  set_water: 80,
}

fn entries(ledger: Ledger) -> (Int, Int, Int, Int) {
  (ledger.irrigation, ledger.crop_use, ledger.drainage, ledger.remaining)
}

test "the first strip drains what it has no room for, and the last strip doesn't" {
  expect entries(small.ledger_on_arrival(1, 0, 1)) == (80, 96, 46, 128)
  expect entries(small.ledger_on_arrival(1, 2, 1)) == (80, 144, 0, 126)
}

test "the crop can't use water that isn't there" {
  expect entries(small.ledger_on_arrival(30, 0, 0)) == (0, 190, 0, 0)
}

test "a late start leaves the last strip short first" {
  expect small.first_shortfall(1, 50) is none
  expect small.first_shortfall(2, 50) == Shortfall { strip: 2, round: 0 }
  expect small.first_shortfall(3, 50) == Shortfall { strip: 1, round: 0 }
}

test "every account matches a field that's followed hour by hour" (sample: Sample, delay: u8) {
  expect_hourly_accounts(sample.model(), delay)
}

test "so does every account of a wide field" (sample: WideSample, strips: ManyStrips, delay: u8) {
  set_time_limit(120s)
  expect_hourly_accounts(sample.model(strips), delay)
}

test "so does every account of the example, and of the largest field" {
  entered = Field { ..field.example(field.monday + each(0..7)), sundays_off: each(false, true) }
  expect_hourly_accounts(entered.model(), 9)
  expect_hourly_accounts(Field { ..entered, strips: 48, set_hours: 48 }.model(), 9)
}

fn expect_hourly_accounts(model: Model, delay: u8) {
  start = model.checked_on + delay % 12
  visits = hourly.visits(model, start, 8)
  for visit in visits {
    ledger = model.ledger_on_arrival(start, visit.strip, visit.round)
    expect model.line.arrival(start, visit.strip, visit.round) == visit.hour
    expect entries(ledger)
      == (visit.round * model.set_water, visit.crop_use, visit.drainage, visit.remaining)
  }

  short = visits.first_where(visit => visit.remaining < model.stress_line)
  expect model.first_shortfall(start, 8)
    == short.map(visit => Shortfall { strip: visit.strip, round: visit.round })
}

test "with a cutting, the sets and the accounts match too" (
  sample: Sample,
  season: Season,
  delay: u8,
) {
  expect_hourly_cutting(season.applied_to(sample.model()), delay % 12)
}

test "they match whichever day the water goes off, even if a move is due at midnight" {
  line = Line { strips: 3, set_hours: each(12, 18, 47), sundays_off: each(false, true) }
  cutting = Cutting { day: each(1..16), dry_days: each(0, 4) }
  for delay in 0..7 {
    expect_hourly_cutting(Model { ..small, line, cutting }, delay)
  }
}

fn expect_hourly_cutting(model: Model, delay: Int) {
  (start, cutting) = (model.checked_on + delay, model.cutting else panic("there's no cutting"))
  strips = hourly.at_cutting(model, start)
  rounds = model.line.rounds_by(start, cutting.water_off())
  expect rounds == strips[0].sets.size
  expect model.line.sets_by(start, cutting.water_off()) == strips.sum(it => it.sets.size)
  for strip, slow in strips {
    for round in 0..=rounds {
      expect model.has_set(start, strip, round) == (round < slow.sets.size)
      expect model.waits_until(start, strip, round)
        == (slow.sets.get(round) else morning_of(cutting.day))
    }

    expect entries(model.ledger_on_arrival(start, strip, rounds))
      == (slow.sets.size * model.set_water, slow.crop_use, slow.drainage, slow.water)
  }
}
