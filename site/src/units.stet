// Shows and reads figures in inches or millimeters. Nothing that works out the date imports this.
import decimal
import ./calendar
import ./field { Input, drops_per_micrometer, foot, inch, millimeter }

pub table Units | label: Str {
  us            | "Inches"
  metric        | "Millimeters"
}

// How a kind of figure is written. A tick is one in its last decimal place, and `tick` is the
// stored amount which that stands for. A drag moves by `step_ticks` at a time.
pub data Scale { unit: Text, tick: Int = 1, places: Size = 0, step_ticks: Int = 1 }

pub fn Units.scale(self, input: Input) -> Scale {
  match (input, self) {
    (:storage, :us) => Scale {
      unit: "in/ft",
      tick: field.inch_per_foot / 100,
      places: 2,
      step_ticks: 5,
    }
    (:storage, :metric) => Scale { unit: "mm/m", tick: field.millimeter_per_meter, step_ticks: 5 }
    (:root_depth, :us) => Scale { unit: "ft", tick: foot / 100, places: 2, step_ticks: 10 }
    (:root_depth, :metric) => Scale { unit: "m", tick: 10 * millimeter, places: 2, step_ticks: 5 }
    (:daily_use, _) => @length_scale("/day")
    (:rate, _) => @length_scale("/h")
    (:fullness | :allowance | :efficiency, _) => Scale { unit: "%" }
    (:set_hours, _) => Scale { unit: "h" }
    (:move_minutes, _) => Scale { unit: "min", step_ticks: 5 }
    (:strips | :checked_on | :cutting | :dry_days, _) => Scale { unit: "" }
  }
}

fn Units.length_scale(self, per: Str) -> Scale {
  match self {
    :us => Scale { unit: "in{per}", tick: inch / 100, places: 2 }
    :metric => Scale { unit: "mm{per}", tick: millimeter / 10, places: 1 }
  }
}

pub fn Units.water_scale(self) -> Scale {
  length = @length_scale("")
  Scale { ..length, tick: length.tick * drops_per_micrometer }
}

// The drops in the last digit of a depth of water: a hundredth of an inch, or a tenth of a
// millimeter.
pub spec fn last_digit(shown_in: Units) -> Int {
  (if shown_in == :us { 254 } else { 100 }) * drops_per_micrometer
}

pub fn Units.water(self, drops: Int) -> Text {
  // A whole number of last digits is written as just that number.
  spec digits = drops / last_digit(self)
  claim if drops >= 0 and drops % last_digit(self) == 0 {
    match self {
      :us => result == "{digits / 100}.{digits / 10 % 10}{digits % 10} in"
      :metric => result == "{digits / 10}.{digits % 10} mm"
    }
  }

  @water_scale().text(drops)
}

// For a sentence about a gap, which mustn't call a small one zero.
pub fn Units.gap(self, drops: Int) -> Text {
  scale = @water_scale()
  if scale.ticks(drops) == 0 { "less than {scale.text(scale.tick)}" } else { scale.text(drops) }
}

pub fn Units.input_text(self, input: Input, entered: Int?) -> Text {
  amount = entered else return "None"
  if input.is_date() { calendar.short_day(amount) } else { @scale(input).text(amount) }
}

fn nearest(amount: Int, size: Int) -> Int { (amount + size / 2).floor_div(size) }

pub fn Scale.ticks(self, amount: Int) -> Int { nearest(amount, @tick) }

pub fn Scale.rounded(self, amount: Int) -> Int { @ticks(amount) * @tick }

pub fn Scale.is_exact(self, amount: Int) -> Bool { amount % @tick == 0 }

pub fn Scale.step(self) -> Int { @tick * @step_ticks }

pub fn Scale.steps(self, amount: Int) -> Int { nearest(amount, @step()) }

pub fn Scale.number(self, amount: Int) -> Text {
  sign = if amount < 0 { "−" } else { "" }
  (ticks, whole) = (@ticks(amount.abs()), 10.pow(@places))
  if @places == 0 { return "{sign}{ticks}" }
  "{sign}{ticks / whole}.{(ticks % whole).zero_pad(@places)}"
}

pub fn Scale.text(self, amount: Int) -> Text {
  space = if @unit == "" or @unit == "%" { "" } else { " " }
  "{@number(amount)}{space}{@unit}"
}

// A drag lands on round figures, counting from the one that's shown. One that ends where it began
// leaves the exact amount, which may have been entered in the other units.
pub fn Scale.nudged(self, amount: Int, steps: Int) -> Int {
  require @tick > 0 and @step_ticks > 0
  claim if steps > 0 { @ticks(result) > @ticks(amount) }
  claim if steps < 0 { @ticks(result) < @ticks(amount) }

  if steps == 0 { return amount }
  shown = @rounded(amount)
  from = if steps > 0 { shown.floor_div(@step()) } else { shown.ceil_div(@step()) }
  (from + steps) * @step()
}

fn tidied(typed: Str) -> Text { typed.trim().replace(",", ".") }

// Reads what was typed over the amount `current`. Returns none unless it's a number in range that
// its box can show.
pub fn Units.read(self, input: Input, typed: Str, current: Int) -> Int? {
  claim if result is some(amount) and input.allows(current) { input.allows(amount) }

  // This is what she typed, in ticks. It's none if that isn't a whole number of them.
  spec box = @scale(input)
  spec meant = decimal.read(tidied(typed), box.places)
  spec fits = meant is some(figure) and box.ticks(input.least) <= figure <= box.ticks(input.most)
  claim (result is not none) == fits

  // It's never rounded. It's held exactly, unless it's how a limit or her present figure is shown.
  claim if result is some(amount) { box.ticks(amount) == meant }
  claim if result is some(amount) {
    box.is_exact(amount) or amount == current or amount == input.least or amount == input.most
  }

  // If the figure looks the same afterward, then it is the same.
  claim if result is some(amount) and @scale(input).ticks(amount) == @scale(input).ticks(current) {
    amount == current
  }

  scale = @scale(input)
  ticks = try decimal.read(tidied(typed), scale.places)
  if not (scale.ticks(input.least) <= ticks <= scale.ticks(input.most)) { return none }

  // Typing the rounded figure that's already showing mustn't move the date.
  if ticks == scale.ticks(current) { return current }
  (ticks * scale.tick).clamp(input.least, input.most)
}

// Any figure can be typed as its box shows it.
pub proof fn retyping_keeps(shown_in: Units, input: Input, amount: Int, shown: Str) {
  require not input.is_date() and input.allows(amount)
  require shown == shown_in.scale(input).number(amount)
  claim shown_in.read(input, shown, amount) == amount

  spec box = shown_in.scale(input)
  prove box.tick > 0 and 0 <= box.places <= 2 and amount >= 0
  prove shown == fixed_point_text(box.ticks(amount), box.places)
  prove every byte in shown.bytes { byte == '.' or '0' <= byte <= '9' }
  prove tidied(shown) == shown
}

// What she's told when `read` refuses what she typed.
pub fn Units.refusal(self, input: Input, typed: Str) -> Text {
  scale = @scale(input)
  if tick_below(tidied(typed), scale.places) is some(below)
      and scale.ticks(input.least) <= below < scale.ticks(input.most) {
    (lower, higher) = (scale.number(below * scale.tick), scale.number((below + 1) * scale.tick))
    return "Too many decimal places. Enter {lower} or {higher}."
  }

  "Enter a number from {scale.number(input.least)} to {scale.text(input.most)}."
}

// Returns none unless the figure is positive, and falls between two ticks. It works on the digits,
// since she can type more of them than a float holds.
fn tick_below(figure: Str, places: Size) -> Int? {
  written = try decimal.split(figure)
  (digits, power) = written.significant()
  extra_places = -power - places
  if written.is_negative or extra_places <= 0 { return none }
  if extra_places >= digits.size { return 0 }
  digits.first_bytes(digits.size - extra_places).to_int()
}
