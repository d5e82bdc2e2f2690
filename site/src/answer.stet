// The date, or the reason why there isn't one.
import ./advice { Sentence }
import ./calendar
import ./chips { Chip }
import ./notebook
import ./remedies
import ./step { Figure, Term }

live sentences =
  advice.sentences(notebook.entered.model(), notebook.verdict, notebook.now, notebook.is_example)

fn says(sentence: Sentence) -> Bool { @sentences.has(sentence) }

pub view Answer() {
  <div class="verdict" class.failing={notebook.verdict is :cannot_keep_up} role="status">
    if notebook.verdict is :start(day, bad_days) {
      <h2>
        if bad_days.is_empty() { "Start by " } else { "Start on " }
        <Chip term={Term { figure: :start, text: calendar.long_day(day) }}/>
      </h2>
      <p class="when" class.danger={day <= notebook.today}>{countdown(day)}</p>
    } else if notebook.verdict is :needs_no_water {
      <h2>
        <Chip term={Term { figure: :unwatered_margin, text: "No water needed" }}/>
        " before the cutting"
      </h2>
    } else {
      <h2>"The line can't keep up"</h2>
      <p class="when">
        "whenever you start"
        if notebook.entered.checked_on > notebook.today {
          ", from {calendar.short_day(notebook.entered.checked_on)} on"
        }
      </p>
    }
  </div>
  <Reason/>
}

fn countdown(start: Int) -> Text {
  days = start - notebook.today
  match days {
    -1 => "That was yesterday."
    0 if notebook.now.has_gone(start) => "That was at 6 am today."
    0 => "at 6 am today"
    1 => "at 6 am tomorrow"
    else => if days < 0 { "That was {-days} days ago." } else { "at 6 am, {days} days from now" }
  }
}

view Reason() {
  <div class="reason">
    if says(:cutting_gone_by) and notebook.cutting is some(cutting) {
      <p class="danger">
        "The cutting on {calendar.short_day(cutting.day)} has gone by. "
        "Check the soil again, and enter your next cutting."
      </p>
    }
    if says(:failing_step) and notebook.sums.failure() is some(position) {
      <p>
        "{notebook.sums.steps[position].problem else ""} "
        <a href="#step-{position + 1}">"See step {position + 1}."</a>
      </p>
    }
    if says(:remedies) { <Remedies/> }
    if says(:days_to_avoid) and notebook.verdict is :start(_, bad_days) {
      <p class="danger">
        "Don't start on: {bad_days.map(day => calendar.short_day(day)).join("; ")}."
      </p>
    }
    if says(:water_off) or says(:check_after_cutting) { <AboutCutting/> }
    if says(:water_lasts) { <AboutLastStrip/> }
    if says(:example) {
      <p class="muted">"This is an example field. Drag or type your own figures."</p>
    }
    if says(:check_again) {
      <p class="danger">"If the line isn't running yet, check the soil again."</p>
    }
    if says(:start_now) {
      <p class="danger">
        "If the line isn't running yet, start it now. The far strips may run short."
      </p>
    }
  </div>
}

view Remedies() {
  live found = remedies.find(notebook.entered, notebook.now, notebook.shown_in)
  live sundays_help = remedies.would_sundays_help(notebook.entered, notebook.now)

  <p class="remedies">
    if @found.is_empty() and not @sundays_help {
      "No one change to the line would be enough. "
      soil = notebook.entered.model()
      if soil.has_set(notebook.now.next_start(soil), 0, 0) {
        "Start as soon as you can."
      } else {
        "There's no time for a set before the water goes off."
      }
    } else {
      "Any one of these would do:"
    }
    if @sundays_help {
      <button class="small" on.click={notebook.set_sundays_off(false)}>"Work on Sundays"</button>
    }
    for remedy in @found {
      <button class="small" on.click={notebook.set(remedy.input, remedy.amount)}>
        {remedy.label}
      </button>
    }
  </p>
}

view AboutCutting() {
  <p class="cutting">
    if says(:water_off) and notebook.cutting is some(cutting) {
      <span>
        "The water goes off on {calendar.short_day(cutting.water_off())}, "
        "for the cutting on {calendar.short_day(cutting.day)}."
      </span>
      " "
    }
    if says(:check_after_cutting) { <span>"Check the soil again once the hay is off."</span> }
  </p>
}

view AboutLastStrip() {
  <p>
    "The last strip has water for " <Quoted figure={:hours_of_water}/> ", until "
    <Quoted figure={:runs_short_at}/> "."
    if says(:trip) {
      " The line needs " <Quoted figure={:trip}/> " to get there"
      if notebook.entered.sundays_off { ", not counting Sundays." } else { "." }
    }
    if says(:starts_sooner) {
      " It starts sooner than that calls for, to last "
      if notebook.cutting is none { "through a long round later." } else { "until the cutting." }
    }
    " " <a href="#step-1">"See the working."</a>
  </p>
}

view Quoted(figure: Figure) {
  if notebook.sums.term(figure) is some(term) { <Chip term={term}/> }
}
