// A slow, plain field for the tests to compare with. It lives through every hour, and shares no
// arithmetic with the page.
import ./line { Line, Positive }
import ./model { Cutting, Model }

pub data Visit { strip: Size, round: Size, hour: Int, crop_use: Int, drainage: Int, remaining: Int }

// Every visit of the first rounds, in the order in which they happen.
pub fn visits(model: Model, start: Int, rounds: Int) -> List<Visit> {
  strips = model.line.strips
  var water = List.filled(strips, Int(model.starting_water))
  var used = List.filled(strips, 0), drained = List.filled(strips, 0)
  var found = List<Visit>(), hour = model.checked_on * 24 + 6, until_move = 0
  while found.size < strips * rounds {
    is_resting = model.line.sundays_off and hour / 24 % 7 == 6
    is_waiting = found.is_empty() and (hour / 24 < start or hour % 24 != 6)
    if not is_resting and not is_waiting {
      if until_move == 0 {
        (strip, round) = (found.size % strips, found.size / strips)
        (crop_use, drainage, remaining) = (used[strip], drained[strip], water[strip])
        found.push(Visit { strip, round, hour, crop_use, drainage, remaining })
        spilled = max(0, remaining + model.set_water - model.capacity)
        drained[strip] += spilled
        water[strip] += model.set_water - spilled
        until_move = model.line.set_hours
      }

      until_move -= 1
    }

    for strip in 0..strips {
      taken = min(water[strip], model.hourly_use)
      water[strip] -= taken
      used[strip] += taken
    }

    hour += 1
  }

  found
}

pub data Strip {
  sets: List<Int> = [],
  crop_use: Int = 0,
  drainage: Int = 0,
  water: Int,
  was_short: Bool = false,
}

// Every strip at the cutting, with the hours at which its sets began.
pub fn at_cutting(model: Model, start: Int) -> List<Strip> {
  cutting = model.cutting else panic("there's no cutting")
  var moves = List<Int>(), until_move = 0
  for hour in start * 24 + 6..=(cutting.day - cutting.dry_days) * 24 + 6 {
    if model.line.sundays_off and hour / 24 % 7 == 6 { continue }
    if moves.is_empty() and hour % 24 != 6 { continue }
    if until_move == 0 {
      moves.push(hour)
      until_move = model.line.set_hours
    }

    until_move -= 1
  }

  // The last move before the water goes off ends a set, and doesn't begin one.
  _ = moves.pop()
  var strips = List.filled(model.line.strips, Strip { water: model.starting_water }), made = 0
  for hour in model.checked_on * 24 + 6..cutting.day * 24 + 6 {
    if moves.get(made) == hour {
      edit watered = strips[made % model.line.strips]
      spilled = max(0, watered.water + model.set_water - model.capacity)
      watered.sets.push(hour)
      watered.drainage += spilled
      watered.water += model.set_water - spilled
      made += 1
    }

    for edit strip in strips {
      taken = min(strip.water, model.hourly_use)
      strip.water -= taken
      strip.crop_use += taken
      if strip.water < model.stress_line { strip.was_short = true }
    }
  }

  strips
}

type DaysToCutting = Int where 1 <= it <= 90
type DryDays = Int where 0 <= it <= 14

pub data Season { days: DaysToCutting, dry_days: DryDays }

// The soil is made deeper by the dry days' water, so that the answers are still close.
pub fn Season.applied_to(self, model: Model) -> Model {
  extra = 24 * @dry_days * model.hourly_use
  Model {
    ..model,
    capacity: model.capacity + extra,
    starting_water: model.starting_water + extra,
    cutting: Cutting { day: model.checked_on + @days, dry_days: @dry_days },
  }
}

type Weekday = Int where 0 <= it <= 6
type Strips = Int where 2 <= it <= 6
type SetHours = Int where 4 <= it <= 48
type Margin = Int where -8 <= it <= 60

// A small field whose soil and sets are within a few days' water of what a round uses, since
// that's where the answers are close.
pub data Sample {
  weekday: Weekday,
  strips: Strips,
  set_hours: SetHours,
  sundays_off: Bool,
  set_margin: Margin,
  soil_margin: Margin,
  dryness: Margin,
}

pub fn Sample.model(self) -> Model {
  round = @strips * @set_hours
  capacity = 200 + 3 * (round + @soil_margin)
  Model {
    line: Line { strips: @strips, set_hours: @set_hours, sundays_off: @sundays_off },
    checked_on: 700 + @weekday,
    capacity,
    stress_line: 200,
    starting_water: capacity - max(0, @dryness),
    hourly_use: 3,
    set_water: 3 * round + 2 * @set_margin,
  }
}

type AnySetHours = Int where 3 <= it <= 48
type Spare = Int where -24 <= it <= 96

// A field of any size, on the edge of each way of failing. Each margin is in hours of crop use.
pub data WideSample {
  weekday: Weekday,
  set_hours: AnySetHours,
  sundays_off: Bool,
  set_margin: Margin,
  soil_margin: Spare,
  start_margin: Spare,
}

pub fn WideSample.model(self, strips: Positive) -> Model {
  // The crop uses 6 an hour, which with Sundays off is 7 for each hour of work.
  use = if @sundays_off { 7 } else { 6 }
  capacity = 400 + use * strips * @set_hours + 6 * @soil_margin
  Model {
    line: Line { strips, set_hours: @set_hours, sundays_off: @sundays_off },
    checked_on: 700 + @weekday,
    capacity,
    stress_line: 400,
    starting_water: min(capacity, 400 + use * (strips - 1) * @set_hours + 6 * @start_margin),
    hourly_use: 6,
    set_water: use * strips * @set_hours + 6 * @set_margin,
  }
}

pub type ManyStrips = Int where 7 <= it <= 48
