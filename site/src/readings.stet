// What the gauges and the accounts show for each strip.
import fields
import ./ledger { Ledger }
import ./line { morning_of }
import ./model { Model, drained, end_of_wait, irrigated, is_made, poured, water_on_arrival }
import ./planner { last_round }
import ./units { Units, last_digit }

// A strip's account as the line reaches it, and again once that set is counted. If it has no
// set in this round, both are its account at the cutting, and `arrival` is the cutting's hour.
pub data Reading { key strip: Size, has_set: Bool, arrival: Int, found: Ledger, watered: Ledger }

pub fn Reading.new(soil: Model, start: Int, strip: Size, round: Size) -> Reading {
  require start >= soil.checked_on
  claim result.strip == strip and result.arrival == end_of_wait(soil, start, strip, round)
  claim result.has_set == is_made(soil, start, strip, round)
  claim if soil.line.sundays_off and result.has_set {
    result.arrival.floor_div(24).floor_mod(7) != 6
  }

  spec water = water_on_arrival(soil, start, strip, round)
  claim result.found.starting == soil.starting_water
  claim result.found.irrigation == irrigated(soil, start, strip, round)
  claim result.found.drainage == drained(soil, start, strip, round)
  claim result.found.remaining == water

  // The second account has just this round's set added, and no more time has passed.
  claim result.watered.starting == soil.starting_water
  claim result.watered.irrigation == irrigated(soil, start, strip, round + 1)
  claim result.watered.crop_use == result.found.crop_use
  claim result.watered.drainage == drained(soil, start, strip, round + 1)
  claim result.watered.remaining == min(water + poured(soil, start, strip, round), soil.capacity)

  found = soil.ledger_on_arrival(start, strip, round)
  var watered = found
  has_set = soil.has_set(start, strip, round)
  if has_set { watered.irrigate(soil.set_water) }
  Reading { strip, has_set, arrival: soil.waits_until(start, strip, round), found, watered }
}

// Of any that tie, this is the last.
pub fn driest_at_cutting(soil: Model, start: Int) -> Reading {
  require start >= soil.checked_on and soil.cutting is not none
  spec last = last_round(soil, start)
  claim result.strip < soil.line.strips and not is_made(soil, start, result.strip, last)
  claim result.found.remaining == water_on_arrival(soil, start, result.strip, last)
  claim every other in 0..soil.line.strips {
    water_on_arrival(soil, start, other, last) >= result.found.remaining
  }

  claim every later in result.strip + 1..soil.line.strips {
    water_on_arrival(soil, start, later, last) > result.found.remaining
  }

  round = last_round(soil, start)
  var driest = Reading(soil, start, 0, round)
  for strip in 1..soil.line.strips {
    reading = Reading(soil, start, strip, round)
    if reading.found.remaining <= driest.found.remaining { driest = reading }
  }

  driest
}

pub fn Reading.has_run_dry(self, soil: Model) -> Bool {
  @found.crop_use < soil.hourly_use * (@arrival - morning_of(soil.checked_on))
}

// A ledger that's been rounded to be printed.
pub data Printed { starting: Int, irrigation: Int, crop_use: Int, drainage: Int, remaining: Int }
pub Printed is fields.Fields

// Rounding each entry by itself could leave a row that's out by one in its last digit. So the
// running balance is rounded, and the entries are its differences.
pub fn Printed.new(account: Ledger, shown_in: Units) -> Printed {
  claim result.starting + result.irrigation - result.crop_use - result.drainage == result.remaining

  // Each entry is a whole number of last digits, so printing it doesn't round it again.
  spec tick = last_digit(shown_in)
  claim result.starting % tick == 0 and result.remaining % tick == 0
  claim result.irrigation % tick == 0
    and result.crop_use % tick == 0
    and result.drainage % tick == 0

  // The two balances are the nearest figures, as they are in the working and on the gauges.
  claim 2 * (result.starting - account.starting).abs() <= tick
  claim 2 * (result.remaining - account.remaining).abs() <= tick
  claim (result.irrigation - account.irrigation).abs() < tick
  claim (result.crop_use - account.crop_use).abs() < tick
  claim (result.drainage - account.drainage).abs() < tick

  // Making the row add up never gives it a negative entry.
  claim result.starting >= 0 and result.remaining >= 0
  claim result.irrigation >= 0 and result.crop_use >= 0 and result.drainage >= 0

  scale = shown_in.water_scale()
  starting = scale.rounded(account.starting)
  watered = scale.rounded(account.starting + account.irrigation)
  grown = scale.rounded(account.starting + account.irrigation - account.crop_use)
  remaining = scale.rounded(account.remaining)
  Printed {
    starting,
    irrigation: watered - starting,
    crop_use: watered - grown,
    drainage: grown - remaining,
    remaining,
  }
}
