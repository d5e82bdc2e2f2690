// The date, or the reason why there isn't one.
import ./calendar
import ./chips { Chip }
import ./notebook
import ./remedies
import ./step { Figure, Term }

pub view Answer() {
  <div class="verdict" class.failing={notebook.verdict is :cannot_keep_up} role="status">
    if notebook.verdict is :start(day, bad_days) {
      <h2>
        if bad_days.is_empty() { "Start by " } else { "Start on " }
        <Chip term={Term { figure: :start, text: calendar.long_day(day) }}/>
      </h2>
      <p class="when" class.danger={day <= notebook.today}>{countdown(day)}</p>
    } else if notebook.verdict is :needs_no_water {
      <h2>
        <Chip term={Term { figure: :unwatered_margin, text: "No water needed" }}/>
        " before the cutting"
      </h2>
    } else {
      <h2>"The line can't keep up"</h2>
      <p class="when">
        "whenever you start"
        if notebook.entered.checked_on > notebook.today {
          ", from {calendar.short_day(notebook.entered.checked_on)} on"
        }
      </p>
    }
  </div>
  <div class="reason">
    if notebook.is_cutting_past {
      <p class="danger">
        "The cutting on {calendar.short_day(notebook.entered.amount(:cutting))} has gone by. "
        "Check the soil again, and enter your next cutting."
      </p>
    }
    if notebook.sums.failure() is some(position) {
      <Failure position={position}/>
    } else {
      <Summary/>
    }
  </div>
}

fn countdown(start: Int) -> Text {
  days = start - notebook.today
  match days {
    -1 => "That was yesterday."
    0 if notebook.now.has_gone(start) => "That was at 6 am today."
    0 => "at 6 am today"
    1 => "at 6 am tomorrow"
    else => if days < 0 { "That was {-days} days ago." } else { "at 6 am, {days} days from now" }
  }
}

view Failure(position: Size) {
  <p>
    "{notebook.sums.steps[position].problem else ""} "
    <a href="#step-{position + 1}">"See step {position + 1}."</a>
  </p>
  if not notebook.is_cutting_past { <Remedies/> }
}

view Remedies() {
  live found = remedies.find(notebook.entered, notebook.now, notebook.shown_in)
  live sundays_help = remedies.would_sundays_help(notebook.entered, notebook.now)

  <p class="remedies">
    if @found.is_empty() and not @sundays_help {
      "No one change to the line would be enough. "
      soil = notebook.entered.model()
      if soil.has_set(notebook.now.next_start(soil), 0, 0) {
        "Start as soon as you can."
      } else {
        "There's no time for a set before the water goes off."
      }
    } else {
      "Any one of these would do:"
    }
    if @sundays_help {
      <button class="small" on.click={notebook.set_sundays_off(false)}>"Work on Sundays"</button>
    }
    for remedy in @found {
      <button class="small" on.click={notebook.set(remedy.input, remedy.amount)}>
        {remedy.label}
      </button>
    }
  </p>
}

view Summary() {
  // The warning that the cutting has gone by replaces all other advice.
  advises = not notebook.is_cutting_past

  if advises and notebook.verdict is :start(_, bad_days) and not bad_days.is_empty() {
    <p class="danger">
      "Don't start on: {bad_days.map(day => calendar.short_day(day)).join("; ")}."
    </p>
  }
  if notebook.cutting is some(cutting) and (advises or notebook.start is not none) {
    <p class="cutting">
      if notebook.start is not none {
        <span>
          "The water goes off on {calendar.short_day(cutting.water_off())}, "
          "for the cutting on {calendar.short_day(cutting.day)}."
        </span>
        " "
      }
      if advises { <span>"Check the soil again once the hay is off."</span> }
    </p>
  }
  <p>
    "The last strip has water for " <Quoted figure={:hours_of_water}/> ", until "
    <Quoted figure={:runs_short_at}/> "."
    if notebook.start is not none {
      " The line needs " <Quoted figure={:trip}/> " to get there"
      if notebook.entered.sundays_off { ", not counting Sundays." } else { "." }
    }
    if notebook.sums.term(:start)?.text != notebook.sums.term(:last_day)?.text {
      " It starts sooner than that calls for, to last "
      if notebook.cutting is none { "through a long round later." } else { "until the cutting." }
    }
    " " <a href="#step-1">"See the working."</a>
  </p>
  if notebook.is_example {
    <p class="muted">"This is an example field. Drag or type your own figures."</p>
  } else if advises and notebook.start is some(day) and day < notebook.today {
    <p class="danger">"If the line isn't running yet, check the soil again."</p>
  } else if advises and notebook.start is some(day) and notebook.now.has_gone(day) {
    <p class="danger">
      "If the line isn't running yet, start it now. The far strips may run short."
    </p>
  }
}

view Quoted(figure: Figure) {
  if notebook.sums.term(figure) is some(term) { <Chip term={term}/> }
}
