// The course of one strip's water through several rounds, as the corners of a line to draw.
import ./line { morning_of }
import ./model { Model }
import ./readings { Reading }

pub data Point { hour: Int, water: Int }

// The points begin during the wait for the first of the visits.
pub data Course { visits: List<Reading>, points: List<Point> }

pub fn Course.new(soil: Model, start: Int, strip: Size, first_round: Size, rounds: Size) -> Course {
  visits = List.filled_by(rounds, index => Reading(soil, start, strip, first_round + index))
  var points: List<Point> = if first_round == 0 {
    [lead_in(soil, visits)]
  } else {
    [after_set(Reading(soil, start, strip, first_round - 1))]
  }

  for visit in visits {
    // A strip that dries out stays empty until the line comes.
    last = points[points.size - 1]
    dry_at = last.hour + last.water / soil.hourly_use
    if dry_at < visit.arrival { points.push(Point { hour: dry_at, water: 0 }) }

    points.push(Point { hour: visit.arrival, water: visit.found.remaining })
    points.push(after_set(visit))
  }

  Course { visits, points }
}

// This is the soil check, unless that's so long ago that the visits would be crowded together.
fn lead_in(soil: Model, visits: [Reading]) -> Point {
  (first, last) = (visits[0].arrival, visits[visits.size - 1].arrival)
  checked_at = morning_of(soil.checked_on)
  hour = max(checked_at, first - (last - first))
  Point { hour, water: max(0, soil.starting_water - soil.hourly_use * (hour - checked_at)) }
}

fn after_set(visit: Reading) -> Point {
  Point { hour: visit.arrival, water: visit.watered.remaining }
}

// How far through the course an hour is, from 0 to 1.
pub fn Course.share(self, hour: Int) -> F64 {
  (first, last) = (@points[0].hour, @points[@points.size - 1].hour)
  F64(hour - first) / F64(last - first)
}
