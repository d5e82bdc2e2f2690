// A chart of the chosen strip's water, round after round.
import ./calendar
import ./course { Course }
import ./line { day_of, morning_of }
import ./notebook
import ./survey { percent }

const rounds_shown = 4

pub view Chart() {
  live path = Course(survey.soil, survey.start, survey.chosen.strip, survey.round, rounds_shown)
  live corners = @path.points
    .map(
      point => "{(100.0 * @path.share(point.hour)).to_fixed(1)},{(100.0 - percent(point.water)).to_fixed(1)}"
    )
    .join(" ")

  <section class="chart">
    <h2>"Strip {survey.chosen.strip + 1}, round after round"</h2>
    <p class="muted">
      "The hay draws the water down, and each set lifts it. Press a gauge to follow another strip."
      if survey.is_trying { " This includes the change that you're trying." }
    </p>
    <div class="plot">
      <svg viewBox="0 0 100 100" preserveAspectRatio="none" aria-hidden="true">
        <polygon points="0,100 {@corners} 100,100"/>
        <polyline points={@corners}/>
      </svg>
      if notebook.cutting is some(cutting) {
        dry = @path.share_after(morning_of(cutting.water_off()))
        if dry > 0.0 {
          <p class="dry-days" style.width="{100.0 * dry}%"><span>"Dry days"</span></p>
        }
      }
      <p class="stress" style.height="{percent(survey.soil.stress_line)}%">
        "Stress below {notebook.shown_in.water(survey.soil.stress_line)}"
      </p>
      <div class="visits">
        for index, visit in @path.visits key index {
          across = @path.share(visit.arrival)
          previous = if index == 0 { 0.0 } else { @path.share(@path.visits[index - 1].arrival) }
          <p
            class="visit"
            class.short={visit.found.remaining < survey.soil.stress_line}
            style.flex-basis="{100.0 * (across - previous)}%"
          >
            <span
              class="marker"
              style.left="{100.0 * across}%"
              style.height="{percent(visit.found.remaining)}%"
            ></span>
            <span class="caption">
              if visit.has_set { "Round {@path.first_round + index + 1}" } else { "Cutting" }
              <br/>
              {calendar.month_and_day(day_of(visit.arrival))} <br/>
              <b>{notebook.shown_in.water(visit.found.remaining)}</b>
            </span>
          </p>
        }
      </div>
    </div>
  </section>
}
