// A field and its line, and what happens to each strip once the line is started.
import ./ledger { Ledger, Water }
import ./line { Line, Positive, morning_of }

// This is over a kilometer of water. The proofs need some limit, so that a strip that's losing a
// drop at a time runs short in a round whose number fits in an Int.
const max_capacity = 1_000_000_000_000_000

// A cutting counts only if it's at most this long after the soil check.
pub const most_days_to_cutting = 90

pub data Cutting { day: Int, dry_days: Size }

// The water goes off on the morning of this day.
pub fn Cutting.water_off(self) -> Int { @day - @dry_days }

// Every strip holds `starting_water` on the morning of the day `checked_on`. With no cutting, the
// line runs for ever.
pub data Model {
  line: Line,
  checked_on: Int,
  capacity: Water,
  stress_line: Positive,
  starting_water: Water,
  hourly_use: Positive,
  set_water: Water,
  cutting: Cutting? = none,
}
  where starting_water <= capacity <= max_capacity
    and (if cutting is some(next) { counts(next.day, checked_on) } else { true })

pub fn counts(cutting_day: Int, checked_on: Int) -> Bool {
  claim result == (1 <= cutting_day - checked_on <= 90)

  checked_on < cutting_day <= checked_on + most_days_to_cutting
}

// This is the soil model, as the claims use it: the water in a strip as the line reaches it. In any
// round in which the line doesn't, it's the water at the cutting.
pub spec fn water_on_arrival(model: Model, start: Int, strip: Int, round: Int) -> Int {
  claim 0 <= result <= model.capacity

  (water, since) = if round <= 0 {
    (model.starting_water, model.checked_on * 24 + 6)
  } else {
    watered =
      water_on_arrival(model, start, strip, round - 1) + poured(model, start, strip, round - 1)
    (min(watered, model.capacity), end_of_wait(model, start, strip, round - 1))
  }

  waited = max(0, end_of_wait(model, start, strip, round) - since)
  max(0, water - model.hourly_use * waited)
}

// A set is made only if the move to the next strip is due by the time that the water goes off.
pub spec fn is_made(model: Model, start: Int, strip: Int, round: Int) -> Bool {
  cutting = model.cutting else return true
  visit_hour(model.line, start, strip + 1, round) <= (cutting.day - cutting.dry_days) * 24 + 6
}

pub spec fn poured(model: Model, start: Int, strip: Int, round: Int) -> Int {
  if is_made(model, start, strip, round) { model.set_water } else { 0 }
}

// A strip waits for its set, or for the cutting if that set isn't made.
pub spec fn end_of_wait(model: Model, start: Int, strip: Int, round: Int) -> Int {
  if model.cutting is some(cutting) and not is_made(model, start, strip, round) {
    return cutting.day * 24 + 6
  }

  visit_hour(model.line, start, strip, round)
}

// This is the timetable, as the claims use it. Every six days of work are followed by a day off.
pub spec fn visit_hour(line: Line, start: Int, strip: Int, round: Int) -> Int {
  worked = 6 + strip * line.set_hours + round * (line.strips * line.set_hours)
  if not line.sundays_off { return start * 24 + worked }
  line_hour = (start - start.floor_div(7)) * 24 + worked
  line_hour + 24 * line_hour.floor_div(144)
}

// What a strip has been given in so many rounds.
pub spec fn irrigated(model: Model, start: Int, strip: Int, rounds: Int) -> Int {
  claim if model.cutting is none and rounds >= 0 { result == rounds * model.set_water }

  if rounds <= 0 { return 0 }
  irrigated(model, start, strip, rounds - 1) + poured(model, start, strip, rounds - 1)
}

// What has drained from a strip in so many rounds: the part of each set that found no room.
pub spec fn drained(model: Model, start: Int, strip: Int, rounds: Int) -> Int {
  if rounds <= 0 { return 0 }
  room = model.capacity - water_on_arrival(model, start, strip, rounds - 1)
  drained(model, start, strip, rounds - 1) + max(0, poured(model, start, strip, rounds - 1) - room)
}

// What the crop would use from the soil check until a wait ends, if it never ran out.
pub spec fn thirst(model: Model, start: Int, strip: Int, round: Int) -> Int {
  model.hourly_use * (end_of_wait(model, start, strip, round) - (model.checked_on * 24 + 6))
}

pub fn Model.has_set(self, start: Int, strip: Int, round: Int) -> Bool {
  claim result == is_made(self, start, strip, round)

  // No set runs into the dry days.
  claim if result and @cutting is some(next) {
    visit_hour(@line, start, strip, round) + @line.set_hours + 24 * next.dry_days
      <= next.day * 24 + 6
  }

  cutting = @cutting else return true
  @line.arrival(start, strip + 1, round) <= morning_of(cutting.water_off())
}

pub fn Model.waits_until(self, start: Int, strip: Int, round: Int) -> Int {
  claim result == end_of_wait(self, start, strip, round)

  if @cutting is some(cutting) and not @has_set(start, strip, round) {
    return morning_of(cutting.day)
  }

  @line.arrival(start, strip, round)
}

// A strip's account at the moment when the line reaches it, before the water is turned on. If it
// has no set in this round, that's its account at the cutting.
pub fn Model.ledger_on_arrival(self, start: Int, strip: Size, round: Size) -> Ledger {
  require start >= @checked_on
  claim result.remaining == water_on_arrival(self, start, strip, round)
  claim result.starting == @starting_water and result.capacity == @capacity
  claim result.irrigation == irrigated(self, start, strip, round)

  // A ledger balances, so this settles its crop use too.
  claim result.drainage == drained(self, start, strip, round)

  // The crop is never charged for more than it wants, and for less only if the strip has dried out.
  claim result.crop_use <= thirst(self, start, strip, round)
  claim if every visit in 0..=round { water_on_arrival(self, start, strip, visit) > 0 } {
    result.crop_use == thirst(self, start, strip, round)
  }

  var ledger = Ledger(@capacity, @starting_water)
  ledger.grow(@use_before(start, strip, 0))
  for done in 0..round {
    invariant ledger.remaining == water_on_arrival(self, start, strip, done)

    // What has drained is the overflow of the sets so far.
    invariant ledger.drainage == drained(self, start, strip, done)

    // The crop has had no more than it wanted, and all of that unless the strip has dried out.
    invariant ledger.crop_use <= thirst(self, start, strip, done)
    invariant if every visit in 0..=done { water_on_arrival(self, start, strip, visit) > 0 } {
      ledger.crop_use == thirst(self, start, strip, done)
    }

    spec unmet = thirst(self, start, strip, done) - ledger.crop_use
    if @has_set(start, strip, done) { ledger.irrigate(@set_water) }
    ledger.grow(@use_before(start, strip, done + 1))

    prove ledger.remaining == water_on_arrival(self, start, strip, done + 1)

    // If any water is left, the crop got all that it wanted in this round.
    prove if ledger.remaining > 0 {
      thirst(self, start, strip, done + 1) - ledger.crop_use == unmet
    }
  }

  ledger
}

// What the crop wants while a strip waits for this round's visit.
fn Model.use_before(self, start: Int, strip: Int, round: Int) -> Water {
  spec earlier = if round == 0 { 0 } else { thirst(self, start, strip, round - 1) }
  claim result == thirst(self, start, strip, round) - earlier

  since = if round == 0 { morning_of(@checked_on) } else { @waits_until(start, strip, round - 1) }
  @hourly_use * (@waits_until(start, strip, round) - since)
}

pub data Shortfall { strip: Size, round: Size }

// The first visit, within so many rounds, that finds a strip below the stress line.
pub fn Model.first_shortfall(self, start: Int, rounds: Size) -> Shortfall? {
  require start >= @checked_on
  claim if result is some(found) {
    found.strip < @line.strips
      and water_on_arrival(self, start, found.strip, found.round) < @stress_line
  }

  claim every strip in 0..@line.strips {
    every round in 0..(result?.round else rounds) {
      water_on_arrival(self, start, strip, round) >= @stress_line
    }
  }

  var first: Shortfall? = none
  for strip in 0..@line.strips {
    if @first_short_round(start, strip, first?.round else rounds) is some(round) {
      first = Shortfall { strip, round }
    }
  }

  first
}

pub fn Model.first_short_round(self, start: Int, strip: Size, rounds: Size) -> Size? {
  require start >= @checked_on
  claim if result is some(found) {
    found < rounds and water_on_arrival(self, start, strip, found) < @stress_line
  }

  claim every round in 0..(result else rounds) {
    water_on_arrival(self, start, strip, round) >= @stress_line
  }

  var ledger = @ledger_on_arrival(start, strip, 0)
  for round in 0..rounds {
    invariant ledger.remaining == water_on_arrival(self, start, strip, round)

    if ledger.remaining < @stress_line { return round }
    if @has_set(start, strip, round) { ledger.irrigate(@set_water) }
    ledger.grow(@use_before(start, strip, round + 1))
  }

  none
}
