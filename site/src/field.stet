// What the grower enters. It's kept in units that divide both the inch and the millimeter, so a
// figure that's typed in either system is held exactly, and no rule needs to know which is shown.
import ./line { Line }
import ./model { Cutting, Model, most_days_to_cutting }

// Lengths are in micrometers.
pub const millimeter = 1000
pub const inch = 25_400
pub const foot = 12 * inch

// Water storage is in 6,000ths of the soil's depth.
pub const inch_per_foot = 500
pub const millimeter_per_meter = 6

// Water is worked out in drops. With this many, percentages, minutes and hours all divide evenly,
// so nothing is rounded on the way to the date.
pub const drops_per_micrometer = 600_000

// These are January 1, 2000 and December 31, 2099.
const first_day = 10_960
const last_day = 47_484

// The box for the cutting keeps any date, from the year 0 to 9999.
const first_date = -719_525
const last_date = 2_932_899

pub table Input | label: Str             | least: Int            | most: Int {
  storage       | "Water storage"        | inch_per_foot * 2 / 5 | 4 * inch_per_foot
  fullness      | "Soil moisture"        | 0                     | 100
  checked_on    | "Checked on"           | first_day             | last_day
  root_depth    | "Root depth"           | foot / 2              | 10 * foot
  daily_use     | "Daily crop use"       | inch / 50             | inch * 3 / 5
  allowance     | "Usable before stress" | 10                    | 90
  cutting       | "Next cutting"         | first_date            | last_date
  dry_days      | "Dry days before it"   | 0                     | 14
  rate          | "Sprinkler rate"       | inch / 50             | inch
  efficiency    | "Reaches the soil"     | 30                    | 100
  set_hours     | "Hours between moves"  | 3                     | 48
  move_minutes  | "Water off for a move" | 0                     | 120
  strips        | "Strips"               | 2                     | 48
}

pub fn Input.allows(self, amount: Int) -> Bool { @least <= amount <= @most }

pub fn Input.is_date(self) -> Bool { self is :checked_on | :cutting }

pub data Field {
  storage: Int,
  fullness: Int,
  checked_on: Int,
  root_depth: Int,
  daily_use: Int,
  allowance: Int,
  rate: Int,
  efficiency: Int,
  set_hours: Int,
  move_minutes: Int,
  strips: Int,
  sundays_off: Bool,
  cutting: Int? = none,
  dry_days: Int = 4,
}
  where Input.storage.allows(storage)
    and Input.fullness.allows(fullness)
    and Input.checked_on.allows(checked_on)
    and Input.root_depth.allows(root_depth)
    and Input.daily_use.allows(daily_use)
    and Input.allowance.allows(allowance)
    and Input.rate.allows(rate)
    and Input.efficiency.allows(efficiency)
    and Input.set_hours.allows(set_hours)
    and Input.move_minutes.allows(move_minutes)
    and Input.strips.allows(strips)
    and (if cutting is some(day) { Input.cutting.allows(day) } else { true })
    and Input.dry_days.allows(dry_days)

// Alfalfa on silt loam, under a wheel line that's moved morning and evening.
pub fn example(today: Int) -> Field {
  Field {
    storage: 2 * inch_per_foot,
    fullness: 95,
    checked_on: today.clamp(first_day, last_day),
    root_depth: 4 * foot,
    daily_use: inch * 24 / 100,
    allowance: 55,
    rate: inch * 32 / 100,
    efficiency: 75,
    set_hours: 12,
    move_minutes: 60,
    strips: 16,
    sundays_off: false,
  }
}

// Returns none for an empty cutting. No other input can be empty.
pub fn Field.get(self, input: Input) -> Int? {
  match input {
    :storage => @storage
    :fullness => @fullness
    :checked_on => @checked_on
    :root_depth => @root_depth
    :daily_use => @daily_use
    :allowance => @allowance
    :cutting => @cutting
    :dry_days => @dry_days
    :rate => @rate
    :efficiency => @efficiency
    :set_hours => @set_hours
    :move_minutes => @move_minutes
    :strips => @strips
  }
}

// For an input that's known not to be empty.
pub fn Field.amount(self, input: Input) -> Int { @get(input) else panic("there's no cutting") }

// The same field with one input changed, or with its cutting emptied. A change stops at the input's
// limits, as a slider does.
pub fn Field.changed(self, input: Input, wanted: Int?) -> Field {
  require wanted is not none or input == :cutting
  claim if wanted is none { result.get(input) is none }
  claim if wanted is some(to) and input.allows(to) { result.get(input) == to }
  claim if wanted is some(to) and to < input.least { result.get(input) == input.least }
  claim if wanted is some(to) and to > input.most { result.get(input) == input.most }
  claim every other: Input { other == input or result.get(other) == @get(other) }
  claim result.sundays_off == @sundays_off

  unlimited = wanted else return Field { ..self, cutting: none }
  amount = unlimited.clamp(input.least, input.most)
  match input {
    :storage => Field { ..self, storage: amount }
    :fullness => Field { ..self, fullness: amount }
    :checked_on => Field { ..self, checked_on: amount }
    :root_depth => Field { ..self, root_depth: amount }
    :daily_use => Field { ..self, daily_use: amount }
    :allowance => Field { ..self, allowance: amount }
    :cutting => Field { ..self, cutting: amount }
    :dry_days => Field { ..self, dry_days: amount }
    :rate => Field { ..self, rate: amount }
    :efficiency => Field { ..self, efficiency: amount }
    :set_hours => Field { ..self, set_hours: amount }
    :move_minutes => Field { ..self, move_minutes: amount }
    :strips => Field { ..self, strips: amount }
  }
}

// How far an input can be dragged. A cutting keeps to the days on which it counts, since any other
// would be left out, and a slider that spanned its box's years would be of no use.
pub fn Field.reach(self, input: Input) -> (Int, Int) {
  if input == :cutting { return (@checked_on + 1, @checked_on + most_days_to_cutting) }
  (input.least, input.most)
}

pub fn Field.counted_cutting(self) -> Cutting? {
  day = try @cutting
  if model.counts(day, @checked_on) { Cutting { day, dry_days: @dry_days } } else { none }
}

pub fn Field.watering_minutes(self) -> Int { @set_hours * 60 - @move_minutes }

pub fn Field.model(self) -> Model {
  claim result.line.strips == @strips and result.line.set_hours == @set_hours
  claim result.line.sundays_off == @sundays_off and result.checked_on == @checked_on
  claim if @cutting is some(day) and 1 <= day - @checked_on <= 90 {
    result.cutting == Cutting { day, dry_days: @dry_days }
  } else {
    result.cutting is none
  }

  // Each sum is multiplied out, so a claim would fail if even part of a drop were rounded away.
  claim result.capacity * 6000 == @storage * @root_depth * drops_per_micrometer
  claim result.starting_water * 100 == result.capacity * @fullness
  claim (result.capacity - result.stress_line) * 100 == result.capacity * @allowance
  claim result.hourly_use * 24 == @daily_use * drops_per_micrometer
  claim result.set_water * 60 * 100
    == @rate * (@set_hours * 60 - @move_minutes) * @efficiency * drops_per_micrometer

  // Any figures that she can enter make a model that the planner's proofs cover.
  claim never panics

  one_percent = @storage * @root_depth * (drops_per_micrometer / 6000 / 100)
  Model {
    line: Line { strips: @strips, set_hours: @set_hours, sundays_off: @sundays_off },
    checked_on: @checked_on,
    capacity: one_percent * 100,
    stress_line: one_percent * (100 - @allowance),
    starting_water: one_percent * @fullness,
    hourly_use: @daily_use * (drops_per_micrometer / 24),
    set_water: @rate * @watering_minutes() * @efficiency * (drops_per_micrometer / 60 / 100),
    cutting: @counted_cutting(),
  }
}
