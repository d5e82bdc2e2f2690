// A field and its line, and what happens to each strip once the line is started.
import ./ledger { Ledger, Water }
import ./line { Line, Positive, morning_of }

// This is over a kilometer of water. The proofs need some limit, so that a strip that's losing a
// drop at a time runs short in a round whose number fits in an Int.
const max_capacity = 1_000_000_000_000_000

// Every strip holds `starting_water` on the morning of the day `checked_on`.
pub data Model {
  line: Line,
  checked_on: Int,
  capacity: Water,
  stress_line: Positive,
  starting_water: Water,
  hourly_use: Positive,
  set_water: Water,
} where starting_water <= capacity <= max_capacity

// This is the soil model, as the claims use it: the water in a strip as the line reaches it.
pub spec fn water_on_arrival(model: Model, start: Int, strip: Int, round: Int) -> Int {
  claim 0 <= result <= model.capacity

  (water, since) = if round <= 0 {
    (model.starting_water, model.checked_on * 24 + 6)
  } else {
    watered = water_on_arrival(model, start, strip, round - 1) + model.set_water
    (min(watered, model.capacity), visit_hour(model.line, start, strip, round - 1))
  }

  waited = max(0, visit_hour(model.line, start, strip, round) - since)
  max(0, water - model.hourly_use * waited)
}

// This is the timetable, as the claims use it. Every six days of work are followed by a day off.
pub spec fn visit_hour(line: Line, start: Int, strip: Int, round: Int) -> Int {
  worked = 6 + strip * line.set_hours + round * (line.strips * line.set_hours)
  if not line.sundays_off { return start * 24 + worked }
  line_hour = (start - start.floor_div(7)) * 24 + worked
  line_hour + 24 * line_hour.floor_div(144)
}

// What has drained from a strip's first `sets` sets: the part of each that found no room.
pub spec fn drained(model: Model, start: Int, strip: Int, sets: Int) -> Int {
  if sets <= 0 { return 0 }
  room = model.capacity - water_on_arrival(model, start, strip, sets - 1)
  drained(model, start, strip, sets - 1) + max(0, model.set_water - room)
}

// What the crop would use from the soil check until a visit, if it never ran out.
pub spec fn thirst(model: Model, start: Int, strip: Int, round: Int) -> Int {
  model.hourly_use * (visit_hour(model.line, start, strip, round) - (model.checked_on * 24 + 6))
}

// A strip's account at the moment when the line reaches it, before the water is turned on.
pub fn Model.ledger_on_arrival(self, start: Int, strip: Size, round: Size) -> Ledger {
  require start >= @checked_on
  claim result.remaining == water_on_arrival(self, start, strip, round)
  claim result.starting == @starting_water and result.irrigation == round * @set_water
  claim result.capacity == @capacity

  // A ledger balances, so this settles its crop use too.
  claim result.drainage == drained(self, start, strip, round)

  // The crop is never charged for more than it wants, and for less only if the strip has dried out.
  claim result.crop_use <= thirst(self, start, strip, round)
  claim if every visit in 0..=round { water_on_arrival(self, start, strip, visit) > 0 } {
    result.crop_use == thirst(self, start, strip, round)
  }

  var ledger = Ledger(@capacity, @starting_water)
  ledger.grow(@use_before(start, strip, 0))
  for done in 0..round {
    invariant ledger.remaining == water_on_arrival(self, start, strip, done)

    // What has drained is the overflow of the sets so far.
    invariant ledger.drainage == drained(self, start, strip, done)

    // The crop has had no more than it wanted, and all of that unless the strip has dried out.
    invariant ledger.crop_use <= thirst(self, start, strip, done)
    invariant if every visit in 0..=done { water_on_arrival(self, start, strip, visit) > 0 } {
      ledger.crop_use == thirst(self, start, strip, done)
    }

    spec unmet = thirst(self, start, strip, done) - ledger.crop_use
    ledger.irrigate(@set_water)
    ledger.grow(@use_before(start, strip, done + 1))

    prove ledger.remaining == water_on_arrival(self, start, strip, done + 1)

    // If any water is left, the crop got all that it wanted in this round.
    prove if ledger.remaining > 0 {
      thirst(self, start, strip, done + 1) - ledger.crop_use == unmet
    }
  }

  ledger
}

// What the crop wants while a strip waits for this round's visit.
fn Model.use_before(self, start: Int, strip: Int, round: Int) -> Water {
  spec earlier = if round == 0 { 0 } else { thirst(self, start, strip, round - 1) }
  claim result == thirst(self, start, strip, round) - earlier

  since = if round == 0 { morning_of(@checked_on) } else { @line.arrival(start, strip, round - 1) }
  @hourly_use * (@line.arrival(start, strip, round) - since)
}

pub data Shortfall { strip: Size, round: Size }

// The first visit, within so many rounds, that finds a strip below the stress line.
pub fn Model.first_shortfall(self, start: Int, rounds: Size) -> Shortfall? {
  require start >= @checked_on
  claim if result is some(found) {
    found.strip < @line.strips
      and water_on_arrival(self, start, found.strip, found.round) < @stress_line
  }

  claim every strip in 0..@line.strips {
    every round in 0..(result?.round else rounds) {
      water_on_arrival(self, start, strip, round) >= @stress_line
    }
  }

  var first: Shortfall? = none
  for strip in 0..@line.strips {
    if @first_short_round(start, strip, first?.round else rounds) is some(round) {
      first = Shortfall { strip, round }
    }
  }

  first
}

fn Model.first_short_round(self, start: Int, strip: Size, rounds: Size) -> Size? {
  require start >= @checked_on
  claim if result is some(found) {
    found < rounds and water_on_arrival(self, start, strip, found) < @stress_line
  }

  claim every round in 0..(result else rounds) {
    water_on_arrival(self, start, strip, round) >= @stress_line
  }

  var ledger = @ledger_on_arrival(start, strip, 0)
  for round in 0..rounds {
    invariant ledger.remaining == water_on_arrival(self, start, strip, round)

    if ledger.remaining < @stress_line { return round }
    ledger.irrigate(@set_water)
    ledger.grow(@use_before(start, strip, round + 1))
  }

  none
}
