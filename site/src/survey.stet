// Which round and which strip are being looked at.
import ./notebook
import ./planner { rounds_to_check }
import ./readings { Reading }

pub var round: Size = 0

// This is none for the last strip, so that it stays the last when the number of strips changes.
var chosen_strip: Size? = none

pub live soil = notebook.entered.model()

// If no day will do, the gauges show the line started as soon as it can be.
pub live start = notebook.start else @soil.checked_on

pub live strips = List.filled_by(@soil.line.strips, strip => Reading(@soil, @start, strip, @round))
live last_strip = @strips.size - 1
pub live chosen = @strips[min(@chosen_strip else @last_strip, @last_strip)]

pub fn choose(strip: Size) {
  @chosen_strip = if strip == @last_strip { none } else { strip }
}

pub fn show_round(wanted: Int) { @round = wanted.clamp(0, rounds_to_check - 1) }
