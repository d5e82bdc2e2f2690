// A plan as it's written after the "#" of a link, for people to read and alter.
import url { Param }
import ./calendar
import ./dates { first_full_year }
import ./field { Field, Input }
import ./units { Units }

part proofs/link

pub data Plan { entered: Field, shown_in: Units }

// The first name that's missing, is repeated, or has a value that couldn't be entered.
pub data BadLink { name: Text }

// Links that have been sent rely on these names, so they're kept apart from the code's own.
table name_of(input: Input) -> Str {
  :storage      => "storage"
  :fullness     => "moisture"
  :checked_on   => "checked"
  :root_depth   => "roots"
  :daily_use    => "use"
  :allowance    => "usable"
  :cutting      => "cutting"
  :dry_days     => "dry"
  :rate         => "rate"
  :efficiency   => "reaches"
  :set_hours    => "hours"
  :move_minutes => "move"
  :strips       => "strips"
}

const no_cutting = "none"

// A figure that was entered in the other units may be rounded in its box, by enough to move the
// date. So its exact amount follows the plan, under this name.
fn exact_name_of(input: Input) -> Text { "exact_{name_of(input)}" }

pub fn Plan.text(self) -> Text { url.build_query(@params()) }

fn Plan.params(self) -> List<Param> {
  [Param { name: "units", value: if @shown_in == :us { "in" } else { "mm" } }]
    + Input.all.map(input => Param { name: name_of(input), value: @figure(input) })
    + [Param { name: "sundays", value: if @entered.sundays_off { "off" } else { "work" } }]
    + Input.all
      .filter(input => @is_rounded(input))
      .map(input => Param { name: exact_name_of(input), value: @exact_figure(input) })
}

fn Plan.figure(self, input: Input) -> Text {
  given = @entered.get(input)
  if not input.is_date() and given is some(amount) { return @shown_in.scale(input).number(amount) }
  dates.write(given, no_cutting)
}

fn Plan.exact_figure(self, input: Input) -> Text {
  if @entered.get(input) is some(amount) { "{amount}" } else { no_cutting }
}

fn Plan.is_rounded(self, input: Input) -> Bool {
  not input.is_date() and @shown_in.read(input, @figure(input), input.least) != @entered.get(input)
}

pub fn is_plan(fragment: Str) -> Bool { fragment.has('=') }

// It isn't given her present figures, so a link means the same in every browser.
pub fn read(fragment: Str) -> Plan {
  // A "+" is a figure's sign here, and not a space.
  from_params(url.parse_query(fragment.replace("+", "%2B")))
}

// Each input needs an amount, unless the link says that it's empty.
spec fn is_wrong(params: [Param], shown_in: Units, input: Input) -> Bool {
  read_amount(params, shown_in, input) is none and not is_empty(params, input)
}

spec fn first_wrong(params: [Param]) -> Str? {
  shown_in = read_units(params) else return "units"
  if Input.all.first_where(it => is_wrong(params, shown_in, it)) is some(input) {
    return name_of(input)
  }

  if read_sundays_off(params) is none { "sundays" } else { none }
}

fn from_params(params: [Param]) -> Plan {
  // It's taken whole: every figure is the link's, and none is left to a default.
  claim if succeeds {
    read_units(params) == result.shown_in
      and read_sundays_off(params) == result.entered.sundays_off
      and every input: Input {
        read_amount(params, result.shown_in, input) == result.entered.get(input)
      }
  }

  // Or else it's refused, by the first name that's wrong.
  claim succeeds == (first_wrong(params) is none)
  claim if fails BadLink { name } { first_wrong(params) == name }

  shown_in = read_units(params) else fail BadLink { name: "units" }

  // These are read in the link's own order, so the first that's wrong is the one that's named.
  entered = Field {
    storage: needed(params, shown_in, :storage),
    fullness: needed(params, shown_in, :fullness),
    checked_on: needed(params, shown_in, :checked_on),
    root_depth: needed(params, shown_in, :root_depth),
    daily_use: needed(params, shown_in, :daily_use),
    allowance: needed(params, shown_in, :allowance),
    cutting: if is_empty(params, :cutting) { none } else { needed(params, shown_in, :cutting) },
    dry_days: needed(params, shown_in, :dry_days),
    rate: needed(params, shown_in, :rate),
    efficiency: needed(params, shown_in, :efficiency),
    set_hours: needed(params, shown_in, :set_hours),
    move_minutes: needed(params, shown_in, :move_minutes),
    strips: needed(params, shown_in, :strips),
    sundays_off: read_sundays_off(params) else fail BadLink { name: "sundays" },
  }

  Plan { entered, shown_in }
}

fn needed(params: [Param], shown_in: Units, input: Input) -> Int {
  read_amount(params, shown_in, input) else fail BadLink { name: name_of(input) }
}

fn is_empty(params: [Param], input: Input) -> Bool {
  input == :cutting and only_value(params, name_of(input)) == no_cutting
}

// Returns none if the name is missing or repeated.
fn only_value(params: [Param], name: Str) -> Text? {
  claim (result is not none) == (params.count(param => param.name == name) == 1)
  claim if result is some(value) {
    every param in params { param.name != name or param.value == value }
  }

  if params.count(param => param.name == name) != 1 { return none }
  params.first_where(param => param.name == name)?.value
}

fn read_units(params: [Param]) -> Units? {
  match try only_value(params, "units") {
    "in" => :us
    "mm" => :metric
    else => none
  }
}

fn read_sundays_off(params: [Param]) -> Bool? {
  match try only_value(params, "sundays") {
    "work" => false
    "off" => true
    else => none
  }
}

// Returns none if the link gives the input no amount that could be entered.
fn read_amount(params: [Param], shown_in: Units, input: Input) -> Int? {
  // A figure is taken just if it could be typed, and its box then shows what the link says.
  spec box = shown_in.scale(input)
  claim if not input.is_date() and only_value(params, name_of(input)) is some(given) {
    match shown_in.read(input, given, input.least) {
      some(typed) => result is some(amount) and box.ticks(amount) == box.ticks(typed)
      none => result is none
    }
  }

  claim if only_value(params, name_of(input)) is none { result is none }
  claim if result is some(amount) { input.allows(amount) }

  written = try only_value(params, name_of(input))
  if input.is_date() { return dates.read_day(input, written) }

  // It's as if the figure were typed over its exact amount, which stays only if it looks the same.
  shown_in.read(input, written, exact_amount(params, input) else input.least)
}

fn exact_amount(params: [Param], input: Input) -> Int? {
  amount = try (try only_value(params, exact_name_of(input))).to_int()
  if input.allows(amount) { amount } else { none }
}

// The link that she copies opens as exactly her field, and so gives her date.
pub proof fn opens_as_copied(plan: Plan) {
  require if plan.entered.cutting is some(day) { calendar.to_date(day).year >= first_full_year }
  claim from_params(plan.params()) == plan

  spec params = plan.params()
  proof words_read_back(plan)
  figure_is_found(plan, :cutting)
  prove is_empty(params, :cutting) == (plan.entered.cutting is none)
  prove every input: Input {
    read_amount(params, plan.shown_in, input) == plan.entered.get(input)
  } by {
    amount_reads_back(plan, input)
  }
}
