// What the gauges are showing: which round, which strip, and any change that's being tried.
import ./notebook
import ./planner
import ./readings { Reading }
import ./trial { Trial }

var chosen_trial = Trial {}

// This is none at the cutting, so that the gauges stay there when the number of rounds changes.
var chosen_round: Size? = 0

// This is none for the last strip, so that it stays the last when the number of strips changes.
var chosen_strip: Size? = none

// If no day will do, the gauges show the line started as soon as it can be. One that isn't needed
// waits for the cutting, and so makes no set.
pub live planned_start = match notebook.verdict {
  :start(day, _) => day
  :cannot_keep_up => notebook.now.next_start(notebook.entered.model())
  :needs_no_water => notebook.entered.amount(:cutting)
}

pub live has_trials = notebook.verdict is not :needs_no_water
pub live tried = if @has_trials { @chosen_trial } else { Trial {} }
pub live is_trying = @tried != Trial {}
pub live tried_field = @tried.applied_to(notebook.entered)
pub live soil = @tried_field.model()
pub live start = @tried.start(notebook.entered, @planned_start)
pub live is_start_moved = @start != Trial {}.start(@tried_field, @planned_start)

pub live last_round = planner.last_round(@soil, @start)

pub live round: Size = match @chosen_round {
  some(wanted) => min(wanted, @last_round)
  none => if notebook.cutting is none { 0 } else { @last_round }
}

pub live is_at_cutting = is_cutting(@round)
pub live shortfall = @soil.first_shortfall(@start, @last_round + 1)

pub live strips = List.filled_by(@soil.line.strips, strip => Reading(@soil, @start, strip, @round))
pub live last_strip = @strips.size - 1
pub live chosen = @strips[min(@chosen_strip else @last_strip, @last_strip)]

pub fn is_cutting(number: Int) -> Bool { notebook.cutting is not none and number == @last_round }

// A strip as it would be without the change that's being tried.
pub fn as_planned(strip: Size) -> Reading {
  plan = notebook.entered.model()
  number = if @is_at_cutting { planner.last_round(plan, @planned_start) } else { @round }
  Reading(plan, @planned_start, strip, number)
}

// How far up a gauge this much water comes.
pub fn percent(water: Int) -> F64 { 100.0 * F64(water) / F64(@soil.capacity) }

pub fn standing(water: Int) -> Text {
  spare = water - @soil.stress_line
  if spare == 0 { return "right on the stress line" }
  side = if spare > 0 { "above" } else { "below" }
  "{notebook.shown_in.gap(spare.abs())} {side} the stress line"
}

pub fn choose(strip: Size) {
  @chosen_strip = if strip == @last_strip { none } else { strip }
}

pub fn show_round(wanted: Int) {
  number = wanted.clamp(0, @last_round)
  @chosen_round = if is_cutting(number) { none } else { number }
}

pub fn try_out(change: Trial) { @chosen_trial = change }

pub fn adopt_trial() {
  adopted = @tried_field
  @chosen_trial = Trial {}
  notebook.set(:set_hours, adopted.set_hours)
  notebook.set_sundays_off(adopted.sundays_off)
}
