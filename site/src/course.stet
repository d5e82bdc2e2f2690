// The course of one strip's water through several rounds, as the corners of a line to draw.
import ./line { morning_of }
import ./model { Model }
import ./readings { Reading }

pub data Point { hour: Int, water: Int }

// The points begin during the wait for the first of the visits. The last visit may be the cutting.
pub data Course { first_round: Size, visits: List<Reading>, points: List<Point> }

// This is the stretch of up to `most` visits that has `round` in it. It stops at the cutting.
pub fn Course.new(soil: Model, start: Int, strip: Size, round: Size, most: Size) -> Course {
  var first_round = round - round % most, rounds = most
  if soil.cutting is some(cutting) {
    in_all = soil.line.sets_on(strip, start, cutting.water_off()) + 1
    rounds = min(most, in_all)
    first_round = min(first_round, in_all - rounds)
  }

  visits = List.filled_by(rounds, index => Reading(soil, start, strip, first_round + index))
  var points: List<Point> = if first_round == 0 {
    [lead_in(soil, visits)]
  } else {
    [after_set(Reading(soil, start, strip, first_round - 1))]
  }

  for visit in visits {
    // A strip that dries out stays empty until the line comes.
    last = points[points.size - 1]
    dry_at = last.hour + last.water / soil.hourly_use
    if dry_at < visit.arrival { points.push(Point { hour: dry_at, water: 0 }) }

    points.push(Point { hour: visit.arrival, water: visit.found.remaining })
    if visit.has_set { points.push(after_set(visit)) }
  }

  Course { first_round, visits, points }
}

// This is the soil check, unless that's so long ago that the visits would be crowded together.
fn lead_in(soil: Model, visits: [Reading]) -> Point {
  (first, last) = (visits[0].arrival, visits[visits.size - 1].arrival)
  checked_at = morning_of(soil.checked_on)
  hour = if visits.size == 1 { checked_at } else { max(checked_at, first - (last - first)) }
  Point { hour, water: max(0, soil.starting_water - soil.hourly_use * (hour - checked_at)) }
}

fn after_set(visit: Reading) -> Point {
  Point { hour: visit.arrival, water: visit.watered.remaining }
}

// How far through the course an hour is, from 0 to 1.
pub fn Course.share(self, hour: Int) -> F64 {
  (first, last) = (@points[0].hour, @points[@points.size - 1].hour)
  F64(hour - first) / F64(last - first)
}

// How much of the course, at its end, comes after an hour.
pub fn Course.share_after(self, hour: Int) -> F64 { 1.0 - @share(hour).clamp(0.0, 1.0) }
