// A slice through the field, with a gauge in each strip.
import icons { Icon }
import widgets/list_keys
import ./calendar
import ./chips { Chip }
import ./line { day_of }
import ./notebook
import ./readings { Printed, Reading }
import ./scenery { Hay, WheelLine }
import ./step { Figure, Term }
import ./survey { percent, standing }

pub view Gauges(children: view()) {
  <section class="field">
    <header>
      <h2>
        if survey.is_at_cutting {
          "Each strip, on the day you cut"
        } else {
          "Each strip, on the day the line reaches it"
        }
        if notebook.verdict is :cannot_keep_up and not survey.is_start_moved {
          ", if you start on {calendar.short_day(survey.start)}"
        }
      </h2>
      <Rounds/>
    </header>
    <div class="slice">
      <Levels/>
      <div class="strips" role="radiogroup" aria-label="Gauges" on.keydown={move_by_key(event)}>
        for reading in survey.strips { <Gauge reading={reading}/> }
      </div>
    </div>
    <Legend/>
    <Readout reading={survey.chosen}/>
    children()
  </section>
}

fn move_by_key(press: KeyEvent) {
  move = list_keys.move_for(press.key, :row) else return
  strip = list_keys.item_after(move, survey.chosen.strip, survey.strips.size, :stop, _ => true)
    else return
  press.prevent_default()
  survey.choose(strip)
  Window.focus("gauge-{strip + 1}")
}

view Rounds() {
  <div class="rounds">
    <button
      class="ghost icon small"
      aria-label="Earlier round"
      disabled={survey.round == 0}
      on.click={survey.show_round(survey.round - 1)}
    >
      <Icon name={icons.chevron_left}/>
    </button>
    <span>
      if survey.is_at_cutting { "At the cutting" } else { "Round {survey.round + 1}" }
    </span>
    <button
      class="ghost icon small"
      aria-label="Later round"
      disabled={survey.round == survey.last_round}
      on.click={survey.show_round(survey.round + 1)}
    >
      <Icon name={icons.chevron_right}/>
    </button>
  </div>
}

view Legend() {
  <ul class="legend">
    if survey.is_at_cutting {
      <li><span class="water"></span>"Water left"</li>
    } else {
      <li><span class="water"></span>"Water on arrival"</li>
      <li><span class="refill"></span>"What the set adds"</li>
      if survey.strips.any(it => not it.has_set) {
        <li><span class="unreached"></span>"Not reached, so shown at the cutting"</li>
      }
    }
    <li><span class="deficit"></span>"Short of the stress line"</li>
    if survey.is_trying { <li><span class="planned"></span>"As planned"</li> }
    if survey.shortfall is some(first) and first.round > survey.round {
      <li>
        <button class="link" on.click={survey.show_round(first.round)}>
          if survey.is_cutting(first.round) {
            "A strip runs short by the cutting"
          } else {
            "A strip first runs short in round {first.round + 1}"
          }
        </button>
      </li>
    }
  </ul>
}

view Levels() {
  <div class="levels">
    <p class="full"><span>"Full " <b>{notebook.shown_in.water(survey.soil.capacity)}</b></span></p>
    <p class="stress-line" style.bottom="{percent(survey.soil.stress_line)}%">
      <span>"Stress " <b>{notebook.shown_in.water(survey.soil.stress_line)}</b></span>
    </p>
  </div>
}

view Gauge(reading: Reading) {
  left = reading.found.remaining
  deficit = max(0, survey.soil.stress_line - left)
  day = day_of(reading.arrival)
  is_chosen = reading.strip == survey.chosen.strip
  is_missed = not reading.has_set and not survey.is_at_cutting
  occasion = if reading.has_set {
    calendar.short_day(day)
  } else if is_missed {
    "No set, at the cutting"
  } else {
    "at the cutting"
  }

  <button
    id="gauge-{reading.strip + 1}"
    class="plain gauge"
    class.short={deficit > 0}
    class.missed={is_missed}
    role="radio"
    aria-checked={is_chosen}
    tabindex={if is_chosen { 0 } else { -1 }}
    aria-label="Strip {reading.strip + 1}, {occasion}, {standing(left)}"
    on.click={survey.choose(reading.strip)}
  >
    <span class="sky">
      if is_chosen and reading.has_set { <WheelLine/> }
      <Hay strip={reading.strip} is_stressed={deficit > 0}/>
    </span>
    <span class="soil">
      <span class="tube">
        <span class="refill" style.height="{percent(reading.watered.remaining)}%"></span>
        <span class="deficit" style.height="{percent(left + deficit)}%"></span>
        <span class="water" style.height="{percent(left)}%"></span>
        if survey.is_trying {
          planned = survey.as_planned(reading.strip).found.remaining
          <span class="planned" style.height="{percent(planned)}%"></span>
        }
      </span>
    </span>
    <span class="left">{notebook.shown_in.water_scale().number(left)}</span>
    <span class="strip-number">"{reading.strip + 1}"</span>
    <span class="day">
      if is_missed { "No set" } else { "{calendar.short_weekday(day)} {calendar.to_date(day).day}" }
    </span>
  </button>
}

view Readout(reading: Reading) {
  account = Printed(reading.found, notebook.shown_in)

  <div class="readout">
    <p>
      if reading.has_set {
        "The line reaches " <b>"strip {reading.strip + 1}"</b> " on "
        <Chip term={Term { figure: :arrival, text: calendar.day_and_time(reading.arrival) }}/>
        " and finds it "
      } else {
        if not survey.is_at_cutting { "No set in this round. " }
        "You cut " <b>"strip {reading.strip + 1}"</b> " on "
        <Chip term={Term { figure: :cut_at, text: calendar.day_and_time(reading.arrival) }}/>
        " and find it "
      }
      <span class.short={reading.found.remaining < survey.soil.stress_line}>
        "{standing(reading.found.remaining)}."
      </span>
    </p>
    <p class="account muted">
      <span><Depth figure={:starting_water} water={account.starting}/> " at the check "</span>
      <span>"+ " <Depth figure={:irrigation} water={account.irrigation}/> " irrigation "</span>
      <span>"− " <Depth figure={:crop_use} water={account.crop_use}/> " crop use "</span>
      <span>"− " <Depth figure={:drainage} water={account.drainage}/> " drainage "</span>
      <span>"= " <Depth figure={:remaining} water={account.remaining}/></span>
    </p>
  </div>
}

view Depth(figure: Figure, water: Int) {
  <Chip term={Term { figure, text: notebook.shown_in.water(water) }}/>
}
