// Tries longer sets, Sundays off or another start day, and says what that costs the last strip.
import ./calendar { days_and_hours, short_day }
import ./field { Input }
import ./notebook
import ./planner
import ./sliders { Slider }
import ./spotlight
import ./survey { standing }
import ./trial { Trial }

// How far the sliders reach from the plan.
const most_hours_longer = 12
const most_days_moved = 10

pub view WhatIf() {
  <div class="what-if" role="group" aria-label="What if">
    <div class="controls">
      <h2>"What if…"</h2>
      <LongerSets/>
      <OtherStart/>
      <label class="rest" data-glow={spotlight.glow(:tried_sundays).name}>
        <input
          type="checkbox"
          role="switch"
          checked={survey.tried_field.sundays_off}
          disabled={notebook.entered.sundays_off}
          on.change={survey.try_out(Trial { ..survey.tried, sundays_off: checked })}
        />
        "I take Sundays off"
      </label>
    </div>
    <div class="cost">
      <p role="status">
        if survey.is_trying {
          "{cost_to_last_strip()} {cost_by_cutting()}{cost_in_days()}"
        } else {
          <span class="muted">"Try one, and watch the last strip. Your plan stays as it is."</span>
        }
      </p>
      <button
        class="small"
        disabled={survey.tried_field == notebook.entered}
        on.click={survey.adopt_trial()}
      >
        "Make it my plan"
      </button>
      <button
        class="ghost small"
        disabled={not survey.is_trying}
        on.click={survey.try_out(Trial {})}
      >
        "Put it back"
      </button>
    </div>
  </div>
}

view LongerSets() {
  planned = notebook.entered.set_hours

  <label data-glow={spotlight.glow(:tried_hours).name}>
    <span>"I move the line every " <b>"{survey.tried_field.set_hours} h"</b></span>
    <Slider
      target={:trial_slider}
      aria-label="Try longer sets"
      min={planned}
      max={min(planned + most_hours_longer, Input.set_hours.most)}
      at={survey.tried_field.set_hours}
      on.slide={survey.try_out(Trial { ..survey.tried, hours_longer: value - planned })}
    />
  </label>
}

view OtherStart() {
  earliest = max(-most_days_moved, notebook.entered.checked_on - survey.planned_start)

  <label data-glow={spotlight.glow(:tried_start).name}>
    <span>"I start on " <b>{short_day(survey.start)}</b></span>
    <Slider
      target={:trial_slider}
      aria-label="Try another start"
      aria-valuetext={short_day(survey.start)}
      min={earliest}
      max={most_days_moved}
      at={max(earliest, survey.tried.days_later)}
      on.slide={survey.try_out(Trial { ..survey.tried, days_later: value })}
    />
  </label>
}

fn cost_to_last_strip() -> Text {
  last = survey.strips[survey.last_strip]
  (planned, found) = (survey.as_planned(last.strip), standing(last.found.remaining))
  if survey.is_at_cutting { return "The last strip is {found} at the cutting." }
  if not last.has_set {
    return "The last strip gets no set in round {survey.round + 1}, and is {found} at the cutting."
  }

  if not planned.has_set {
    return "The last strip gains a set in round {survey.round + 1}, and is found {found}."
  }

  delay = last.arrival - planned.arrival
  wait = match delay {
    0 => "no longer"
    else => "{days_and_hours(delay.abs())} {if delay > 0 { "longer" } else { "less" }}"
  }

  turn = if survey.round == 0 { "" } else { " for round {survey.round + 1}" }
  "The last strip waits {wait}{turn}, and is found {found}."
}

fn cost_by_cutting() -> Text {
  if notebook.cutting is none { return "" }
  short = planner.short_strips(survey.soil, survey.start).map(strip => "{strip + 1}")
  last = short.last() else return ""
  named = if short.size == 1 {
    "Strip {last}"
  } else {
    "Strips {short[..short.size - 1].join(", ")} and {last}"
  }

  "{named} would run short by the cutting. "
}

fn cost_in_days() -> Text {
  :start(latest, bad_days) =
    planner.decide(survey.soil) else return "The line couldn't keep up, whenever you started."

  gone = if notebook.now.has_gone(latest) { " That has gone by." } else { "" }
  if not bad_days.is_empty() { return "You'd have to start on {short_day(latest)}.{gone}" }
  if latest == notebook.start {
    return "The latest start is still {short_day(latest)}.{gone}"
  }

  "You'd have to start by {short_day(latest)}.{gone}"
}
