// Sets out the planner's working as short sentences and arithmetic.
import ./calendar { day_and_time, days_and_hours, short_day }
import ./faults { blame, failing_steps }
import ./field { Field, Input }
import ./line { day_of, morning_of, six_day_week_hours }
import ./model { Cutting, Model }
import ./planner { Countback, can_keep_up }
import ./readings { Printed, Reading }
import ./step { Figure, Step, Term, fill }
import ./units { Units }

part cutting_steps

// The steps before `checks_from` count back to a day, and the rest check that the line keeps up.
pub data Working { steps: List<Step>, checks_from: Size }

// The steps that are marked as failing, each named by its result.
pub spec fn marked(steps: [Step]) -> [Figure] {
  steps.filter(it => it.problem is not none).map(it => it.outcome.figure)
}

pub fn Working.new(entered: Field, shown_in: Units) -> Working {
  claim marked(result.steps) == failing_steps(entered.model())

  // She's never given a date above a step that fails, or refused one without being shown why.
  claim marked(result.steps).is_empty() == can_keep_up(entered.model())

  numbers = entered.model()
  var writer = Writer {
    field: entered,
    units: shown_in,
    model: numbers,
    back: planner.count_back(numbers),
  }

  writer.write_soil()
  needs_water = not planner.lasts_unwatered(numbers)
  if not writer.has_failed() { writer.write_deadline(needs_water) }
  if needs_water and not writer.has_failed() { writer.write_trip() }
  if needs_water and not writer.has_failed() { writer.write_last_day() }
  checks_from = writer.steps.size
  if numbers.cutting is some(cutting) {
    writer.write_cutting(cutting)
  } else {
    writer.write_pace()
    writer.write_margin()
    if not writer.has_failed() { writer.write_start(planner.latest_start(numbers)) }
  }

  proof faults.each_fault_is_fatal(numbers)
  Working { steps: writer.steps, checks_from }
}

// The position of the first step that fails.
pub fn Working.failure(self) -> Size? {
  claim (result is none) == marked(@steps).is_empty()
  claim if result is some(at) {
    @steps[at].problem is not none and @steps[at].outcome.figure == marked(@steps)[0]
  }

  @steps.find_where(it => it.problem is not none)
}

pub fn Working.term(self, figure: Figure) -> Term? { outcome_of(@steps, figure) }

fn outcome_of(steps: [Step], figure: Figure) -> Term? {
  steps.first_where(it => it.outcome.figure == figure)?.outcome
}

type Writer { field: Field, units: Units, model: Model, back: Countback, steps: List<Step> = [] }
  claim @model.line.sundays_off == @field.sundays_off

// Writing has marked these further steps, and left the figures alone.
spec fn has_marked(after: Writer, before: Writer, figures: [Figure]) -> Bool {
  after.model == before.model
    and after.back == before.back
    and marked(after.steps) == marked(before.steps) + figures
}

fn Writer.write_soil(edit self) {
  claim has_marked(self, old self, blame(:spare_water, @back.spare_water < 0))

  @add(
    "When the soil is full, the roots can reach this much water.",
    "_ × _",
    [:input(:storage), :input(:root_depth)],
    @water(:capacity, @model.capacity),
  )
  @add(
    "With less than this left, the hay is stressed.",
    "_ × (100% − _)",
    [:capacity, :input(:allowance)],
    @water(:stress_line, @model.stress_line),
  )
  @add(
    "Every strip held this much when you checked.",
    "_ × _",
    [:capacity, :input(:fullness)],
    @water(:starting_water, @model.starting_water),
  )
  @add(
    "That leaves this much to spare.",
    "_ − _",
    [:starting_water, :stress_line],
    @water(:spare_water, @back.spare_water),
  )
  if @back.spare_water < 0 {
    @reject("The soil is already {@units.gap(-@back.spare_water)} below the stress line.")
  }
}

fn Writer.write_deadline(edit self, needs_water: Bool) {
  claim has_marked(self, old self, [])

  is_exact = @back.spare_water % @model.hourly_use == 0
  lasts = Term { ..span(:hours_of_water, @back.hours_of_water), is_exact }
  @add("The hay takes this long to use it.", "_ ÷ _", [:spare_water, :input(:daily_use)], lasts)
  @add(
    if needs_water {
      "So the last strip needs its water by then."
    } else {
      "So every strip has water until then."
    },
    "6 am on _ + _",
    [:input(:checked_on), :hours_of_water],
    moment(:runs_short_at, @back.runs_short_at),
  )
  if needs_water and @back.arrive_by != @back.runs_short_at {
    @add(
      "That's a Sunday, so the line has to be there on Saturday.",
      "last working hour before _",
      [:runs_short_at],
      moment(:arrive_by, @back.arrive_by),
    )
  }
}

fn Writer.write_trip(edit self) {
  claim has_marked(self, old self, blame(:leave_by, @back.last_day < @model.checked_on))

  trip = @model.line.trip_hours()
  @add(
    "The line takes this long to get from the first strip to the last.",
    "(_ − 1) × _",
    [:input(:strips), :input(:set_hours)],
    span(:trip, trip),
  )

  deadline: Figure = if @back.arrive_by == @back.runs_short_at {
    :runs_short_at
  } else {
    :arrive_by
  }

  sentence = "Count back to when it has to set out."
  if @field.sundays_off {
    @add(
      "It stands still for each Sunday on the way.",
      "_ in _ of moves up to _",
      [:sundays_off, :trip, deadline],
      span(:rest, @back.arrive_by - @back.leave_by - trip),
    )
    @add(sentence, "_ − _ − _", [deadline, :trip, :rest], moment(:leave_by, @back.leave_by))
  } else {
    @add(sentence, "_ − _", [deadline, :trip], moment(:leave_by, @back.leave_by))
  }

  if @back.last_day < @model.checked_on {
    first_morning = @model.line.arrival(@model.checked_on, 0, 0)
    @reject(
      "To reach the last strip in time, the line would have to set out "
        + "{days_and_hours(first_morning - @back.leave_by)} before the first morning that it "
        + "could ({short_day(day_of(first_morning))})."
    )
  }
}

fn Writer.write_last_day(edit self) {
  claim has_marked(self, old self, [])

  mornings = if @field.sundays_off {
    "in the morning, and not on a Sunday"
  } else {
    "in the morning"
  }

  @add("You start the line {mornings}.", "last 6 am up to _", [:leave_by], Term {
    figure: :last_day,
    text: short_day(@back.last_day),
  })
}

fn Writer.write_set(edit self) {
  claim has_marked(self, old self, [])

  @add(
    "One set puts this much water in the soil.",
    "_ × (_ − _) × _",
    [:input(:rate), :input(:set_hours), :input(:move_minutes), :input(:efficiency)],
    @water(:set_water, @model.set_water),
  )
}

fn Writer.write_pace(edit self) {
  claim has_marked(self, old self, blame(:surplus, faults.sets_fall_short(@model)))

  @write_set()
  @add(
    "A round of the whole field is this much work.",
    "_ × _",
    [:input(:strips), :input(:set_hours)],
    span(:round, @model.line.round_hours()),
  )

  used = planner.average_round_use(@model)
  if @field.sundays_off {
    @add(
      "Six days' work takes seven, so the hay uses this much in an average round.",
      "_ × _ × 7 ÷ 6 for _",
      [:round, :input(:daily_use), :sundays_off],
      @water(:round_use, used),
    )
  } else {
    @add(
      "The hay uses this much before the line comes back.",
      "_ × _",
      [:round, :input(:daily_use)],
      @water(:round_use, used),
    )
  }

  surplus = @model.set_water - used
  @add(
    "A set has to put all of that back.",
    "_ − _",
    [:set_water, :round_use],
    @water(:surplus, surplus),
  )
  if surplus < 0 {
    @reject(
      "A set doesn't put back what the hay uses, so every strip loses {@units.gap(-surplus)} a round."
    )
  }
}

fn Writer.write_margin(edit self) {
  claim has_marked(self, old self, blame(:margin, faults.soil_falls_short(@model)))

  var longest = @model.line.round_hours(), used = Figure.round_use
  if @field.sundays_off {
    sundays = longest.ceil_div(six_day_week_hours)
    longest += 24 * sundays
    used = :longest_use
    @add(
      "The longest round has {sundays.with_noun("Sunday", "Sundays")} in it.",
      "_ + {days_and_hours(24 * sundays)} for _",
      [:round, :sundays_off],
      span(:longest_round, longest),
    )
    @add(
      "The hay uses this much in that round.",
      "_ × _",
      [:longest_round, :input(:daily_use)],
      @water(used, longest * @model.hourly_use),
    )
  }

  margin = @model.capacity - @model.stress_line - longest * @model.hourly_use
  @add(
    "And a full soil has to last that long without stress.",
    "_ − _ − _",
    [:capacity, :stress_line, used],
    @water(:margin, margin),
  )
  if margin < 0 {
    @reject("Even a full soil runs {@units.gap(-margin)} short before the line comes back.")
  }
}

fn Writer.write_start(edit self, start: Int?) {
  claim has_marked(self, old self, blame(:start, start is none))

  sentence = if start == @back.last_day {
    "Followed round after round, every strip lasts. So the day stands."
  } else {
    "From that day, a long round would leave a strip short. So try each day before it."
  }

  @add(sentence, "_, with _ and _ left over", [:last_day, :surplus, :margin], start_term(start))
  if start is none {
    @reject("The rounds with an extra Sunday leave a strip short before the others make it up.")
  }
}

fn start_term(start: Int?) -> Term {
  claim result.figure == :start

  Term { figure: :start, text: start.map(day => short_day(day)) else "no day" }
}

fn Writer.add(edit self, sentence: Str, pattern: Str, figures: [Figure], outcome: Term) {
  claim has_marked(self, old self, [])
  claim @steps.last() is some(added) and added.outcome == outcome and added.problem is none

  sum = fill(pattern, figures.map(figure => @term(figure)))
  @steps.push(Step { sentence, sum, outcome })
}

// Marks the step that was just added as one that fails.
fn Writer.reject(edit self, problem: Text) {
  claim if (old @steps).last() is some(last) and last.problem is none {
    has_marked(self, old self, [last.outcome.figure])
  }

  @steps[@steps.size - 1].problem = problem
}

fn Writer.has_failed(self) -> Bool {
  claim result == not marked(@steps).is_empty()

  @steps.any(it => it.problem is not none)
}

fn Writer.term(self, figure: Figure) -> Term {
  match figure {
    :input(input) => {
      amount = @field.amount(input)
      is_exact = @units.scale(input).is_exact(amount)
      Term { figure, text: @units.input_text(input, amount), is_exact }
    }
    :sundays_off => Term { figure, text: "Sundays off" }
    else => outcome_of(@steps, figure) else panic("a sum uses a figure before it's worked out")
  }
}

fn Writer.water(self, figure: Figure, drops: Int) -> Term {
  Term { figure, text: @units.water(drops), is_exact: @units.water_scale().is_exact(drops) }
}

fn span(figure: Figure, hours: Size) -> Term { Term { figure, text: days_and_hours(hours) } }

fn moment(figure: Figure, hour: Int) -> Term { Term { figure, text: day_and_time(hour) } }
