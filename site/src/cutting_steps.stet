// The working's second half, when there's a cutting to plan up to.
part of working

fn Writer.write_cutting(edit self, cutting: Cutting) {
  require @model.cutting == cutting
  claim has_marked(
    self,
    old self,
    blame(:start, not (old self).has_failed() and not can_keep_up(@model)),
  )

  @write_dry_days(cutting)
  if planner.lasts_unwatered(@model) {
    proof planner.no_water_is_safe(@model)
    @write_unwatered(cutting)
    return
  }

  @add(
    "Each strip needs at least this much from the line by then.",
    "_ × _ − _",
    [:growing_time, :input(:daily_use), :spare_water],
    @water(:needed, planner.water_needed(@model, cutting.day)),
  )
  @write_set()
  start = planner.latest_start(@model)
  if not @has_failed() { @write_start_for_cutting(start) }
  @write_sets(cutting, start)
  @write_driest(cutting, start else @first_morning())
}

fn Writer.write_dry_days(edit self, cutting: Cutting) {
  claim has_marked(self, old self, [])

  @add(
    "You cut in the morning.",
    "6 am on _",
    [:input(:cutting)],
    moment(:cut_at, morning_of(cutting.day)),
  )
  @add(
    "The water goes off first, so that the ground will carry the mower.",
    if cutting.dry_days == 1 { "_ − _ dry day" } else { "_ − _ dry days" },
    [:cut_at, :input(:dry_days)],
    moment(:water_off, morning_of(cutting.water_off())),
  )
  @add(
    "The hay has to last this long.",
    "_ − 6 am on _",
    [:cut_at, :input(:checked_on)],
    span(:growing_time, 24 * (cutting.day - @model.checked_on)),
  )
}

fn Writer.write_unwatered(edit self, cutting: Cutting) {
  claim has_marked(self, old self, [])

  driest = readings.driest_at_cutting(@model, cutting.day)
  @add(
    "With no water, strip {driest.strip + 1} holds this much at the cutting, like all the others.",
    "_ − _ × _",
    [:starting_water, :growing_time, :input(:daily_use)],
    @water(:driest_water, driest.found.remaining),
  )
  @add(
    "That isn't below the stress line, so no water is needed.",
    "_ − _",
    [:driest_water, :stress_line],
    @water(:unwatered_margin, driest.found.remaining - @model.stress_line),
  )
}

fn Writer.write_start_for_cutting(edit self, start: Int?) {
  claim has_marked(self, old self, blame(:start, start is none))

  @add(
    @reason_for(start),
    "_, with sets of _ until _ to make up _",
    [:last_day, :set_water, :water_off, :needed],
    start_term(start),
  )
  if start is none {
    @reject("No start lasts until the cutting. {@trouble_from(@first_morning())}")
  }
}

fn Writer.reason_for(self, start: Int?) -> Text {
  day = start
    else return "Every strip has to last until the cutting. So try each day, back to the soil check."
  if day == @back.last_day {
    return "Followed up to the cutting, every strip lasts. So the day stands."
  }

  "To last until the cutting, the line has to start sooner. {@trouble_from(day + 1)}"
}

// What first goes wrong after a start that isn't safe.
fn Writer.trouble_from(self, start: Int) -> Text {
  first = @model.first_shortfall(start, planner.rounds_to_follow(@model, start))
    else panic("that start is safe")
  short = Reading(@model, start, first.strip, first.round)
  gap = @units.gap(@model.stress_line - short.found.remaining)
  from = short_day(day_of(@model.line.arrival(start, 0, 0)))
  (strip, round) = ("strip {first.strip + 1}", "round {first.round + 1}")
  if short.has_set {
    return "From {from}, {strip} would be {gap} short when the line reached it in {round}."
  }

  "From {from}, the water would go off too soon for {strip}'s set in {round}, "
    + "leaving it {gap} short at the cutting."
}

fn Writer.write_sets(edit self, cutting: Cutting, start: Int?) {
  claim has_marked(self, old self, [])

  from = start else @first_morning()
  sets = @model.line.sets_by(from, cutting.water_off())
  var pattern = "whole sets of _ from _ to _"
  var figures: List<Figure> = [
    :input(:set_hours),
    if start is none { :input(:checked_on) } else { :start },
    :water_off,
  ]
  if @field.sundays_off {
    pattern += ", with _"
    figures.push(:sundays_off)
  }

  subject = if start is none {
    "From the first morning that it could start, the line"
  } else {
    "The line"
  }

  @add("{subject} has time for this many sets.{@last_set(from, sets)}", pattern, figures, Term {
    figure: :sets,
    text: sets.with_noun("set", "sets"),
  })
}

fn Writer.last_set(self, start: Int, sets: Size) -> Text {
  if sets == 0 { return "" }
  (strip, round) = ((sets - 1) % @model.line.strips, (sets - 1) / @model.line.strips)
  begins = day_and_time(@model.line.arrival(start, strip, round))
  " The last is strip {strip + 1}'s in round {round + 1}, from {begins}."
}

fn Writer.write_driest(edit self, cutting: Cutting, start: Int) {
  claim has_marked(self, old self, [])

  driest = readings.driest_at_cutting(@model, start)
  name = "strip {driest.strip + 1}"
  @add(
    "No strip is drier than this one at the cutting.",
    "driest of _ strips, after _ of _ to make up _ each",
    [:input(:strips), :sets, :set_water, :needed],
    Term { figure: :driest, text: name },
  )

  (exact, printed) = (driest.found, Printed(driest.found, @units))
  sets = @model.line.sets_on(driest.strip, start, cutting.water_off())
  @add(
    "The line gives it this much.",
    "{sets.with_noun("set", "sets")} on _ × _",
    [:driest, :set_water],
    @entry(:driest_irrigation, exact.irrigation, printed.irrigation),
  )
  @add(
    "The hay on it uses this much.",
    if driest.has_run_dry(@model) { "_ × _, while there's any in _" } else { "_ × _ on _" },
    [:growing_time, :input(:daily_use), :driest],
    @entry(:driest_use, exact.crop_use, printed.crop_use),
  )
  @add(
    "This much drains away.",
    "the part of _ that finds no room under _",
    [:driest_irrigation, :capacity],
    @entry(:driest_drainage, exact.drainage, printed.drainage),
  )
  @add(
    "So {name}, the driest, holds this much at the cutting.",
    "_ + _ irrigation − _ crop use − _ drainage",
    [:starting_water, :driest_irrigation, :driest_use, :driest_drainage],
    @water(:driest_water, exact.remaining),
  )
}

// An entry of an account, as it's printed so that the account adds up.
fn Writer.entry(self, figure: Figure, exact: Int, printed: Int) -> Term {
  Term { figure, text: @units.water(printed), is_exact: printed == exact }
}

// With no date, the working follows the line from here, since it mustn't depend on the clock.
fn Writer.first_morning(self) -> Int { day_of(@model.line.arrival(@model.checked_on, 0, 0)) }
