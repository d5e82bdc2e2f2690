// What the gauges are showing: which round, which strip, and any change that's being tried.
import ./notebook
import ./planner { rounds_to_check }
import ./readings { Reading }
import ./trial { Trial }

pub var tried = Trial {}
pub var round: Size = 0

// This is none for the last strip, so that it stays the last when the number of strips changes.
var chosen_strip: Size? = none

// If no day will do, the gauges show the line started as soon as it can be.
pub live planned_start = notebook.start else notebook.now.next_start(notebook.entered.model())

pub live is_trying = @tried != Trial {}
pub live tried_field = @tried.applied_to(notebook.entered)
pub live soil = @tried_field.model()
pub live start = @tried.start(notebook.entered, @planned_start)
pub live is_start_moved = @start != Trial {}.start(@tried_field, @planned_start)
pub live shortfall = @soil.first_shortfall(@start, rounds_to_check)

pub live strips = List.filled_by(@soil.line.strips, strip => Reading(@soil, @start, strip, @round))
pub live last_strip = @strips.size - 1
pub live chosen = @strips[min(@chosen_strip else @last_strip, @last_strip)]

// A strip as it would be without the change that's being tried.
pub fn as_planned(strip: Size) -> Reading {
  Reading(notebook.entered.model(), @planned_start, strip, @round)
}

// How far up a gauge this much water comes.
pub fn percent(water: Int) -> F64 { 100.0 * F64(water) / F64(@soil.capacity) }

pub fn standing(water: Int) -> Text {
  spare = water - @soil.stress_line
  if spare == 0 { return "right on the stress line" }
  side = if spare > 0 { "above" } else { "below" }
  "{notebook.shown_in.gap(spare.abs())} {side} the stress line"
}

pub fn choose(strip: Size) {
  @chosen_strip = if strip == @last_strip { none } else { strip }
}

pub fn show_round(wanted: Int) { @round = wanted.clamp(0, rounds_to_check - 1) }

pub fn try_out(change: Trial) { @tried = change }

pub fn adopt_trial() {
  adopted = @tried_field
  @tried = Trial {}
  notebook.set(:set_hours, adopted.set_hours)
  notebook.set_sundays_off(adopted.sundays_off)
}
