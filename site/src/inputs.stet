// The panel of inputs. Each one can be typed, or dragged by its slider.
import browser
import icons { Icon }
import ./field { Input }
import ./model { most_days_to_cutting }
import ./notebook
import ./sliders { Slider }
import ./spotlight
import ./typed_date
import ./units { Units }

// The soil check's slider reaches this far on each side of today. Any other date can be typed.
const slider_days = 30

table hint(input: Input) -> Str {
  :storage      => "The water that roots can draw from each foot or meter of soil. Loam holds about twice what sand does."
  :fullness     => "How full the root zone was when you checked. 100% is field capacity."
  :checked_on   => "The morning when you checked the soil."
  :root_depth   => "How deep the roots draw most of their water."
  :daily_use    => "The water that the hay takes in a day, which is also called ET."
  :allowance    => "The share of a full soil's water that the hay can use before it slows down."
  :cutting      => "The morning when you'll next cut the hay. Leave it empty to plan as if the line never stops."
  :dry_days     => "How many days the water is off before you cut, so that the ground will carry the mower."
  :rate         => "The depth of water that the sprinklers put out in an hour."
  :efficiency   => "The share of that water which isn't lost to wind, evaporation or runoff."
  :set_hours    => "The length of one set, from one move until the next."
  :move_minutes => "The part of each set that goes on draining and moving the line."
  :strips       => "The number of places where the line stands, to cover the field."
}

pub view Inputs() {
  <aside class="inputs" aria-label="Your field">
    <Group title="Soil" inputs={[:storage, :fullness, :checked_on]}/>
    <Group title="Hay" inputs={[:root_depth, :daily_use, :allowance, :cutting, :dry_days]}/>
    <Group title="Sprinkler line" inputs={[:rate, :efficiency, :set_hours, :move_minutes, :strips]}>
      <label class="entry rest" data-glow={spotlight.glow(:sundays_off).name}>
        "Sundays off"
        <input
          type="checkbox"
          role="switch"
          checked={notebook.entered.sundays_off}
          on.change={notebook.set_sundays_off(checked)}
        />
      </label>
    </Group>
  </aside>
}

pub view UnitSwitch() {
  <div class="segmented" role="group" aria-label="Units">
    for choice in Units.all {
      <button
        class="small"
        aria-pressed={choice == notebook.shown_in}
        on.click={notebook.switch_units(choice)}
      >
        {choice.label}
      </button>
    }
  </div>
}

view Group(title: Str, inputs: List<Input>, children: view()) {
  <fieldset>
    <legend>{title}</legend>
    for input in inputs {
      if input.is_date() { <DateEntry input={input}/> } else { <NumberEntry input={input}/> }
    }
    children()
  </fieldset>
}

// `children` is the input's box.
view Entry(input: Input, refusal: Text?, children: view()) {
  <div class="entry" data-glow={spotlight.glow(:input(input)).name}>
    <label for="entry-{input.name}" data-tip={hint(input)} data-tip-side="top">{input.label}</label>
    children()
    <InputSlider input={input}/>
    if refusal is some(message) { <p role="alert">{message}</p> }
    if input == :cutting and notebook.entered.cutting is not none and notebook.cutting is none {
      <p role="alert">
        "Left out: a cutting must be 1 to {most_days_to_cutting} days after the soil check."
      </p>
    }
  </div>
}

view NumberEntry(input: Input) {
  live amount = notebook.entered.amount(input)
  live scale = notebook.shown_in.scale(input)
  var refusal: Text? = none

  task forget_refusal {
    restart on @amount, @scale

    @refusal = none
  }

  fn enter(typed: Str) {
    wanted = notebook.shown_in.read(input, typed, @amount)
    @refusal = if wanted is none { notebook.shown_in.refusal(input, typed) } else { none }
    if wanted is some(accepted) { notebook.set(input, accepted) }
  }

  <Entry input={input} refusal={@refusal}>
    // Retyping the figure that's showing sends no change, so typing is what clears a refusal. A
    // handler on the field itself would put its text back at each key.
    <span class="amount" on.input={@refusal = none}>
      <input
        id="entry-{input.name}"
        data-tip={hint(input)}
        data-tip-side="top"
        aria-label={input.label}
        inputmode="decimal"
        autocomplete="off"
        value={@scale.number(@amount)}
        on.change={enter(value)}
      />
      <span class="unit">{@scale.unit}</span>
    </span>
  </Entry>
}

// This only passes the browser's events on. typed_date.stet says what comes of them.
view DateEntry(input: Input) {
  live day = notebook.entered.get(input)

  task follow_notebook {
    run while not typed_date.is_typing(input)
    restart on @day

    typed_date.show_saved(input)
  }

  fn press_key(press: KeyEvent) {
    if press.key == "Enter" {
      typed_date.finish(input)
    } else if edits_date(press) {
      typed_date.note_key(input, press.key)
    } else {
      typed_date.note_move(input)
    }
  }

  fn clear_cutting() {
    typed_date.forget(:cutting)
    notebook.set(:cutting, none)
    Window.focus("entry-cutting")
  }

  <Entry input={input} refusal={typed_date.refusal(input)}>
    // A box sends no input as it goes from half typed to blank, so it's looked at after each key
    // too.
    <span class="date">
      <input
        id="entry-{input.name}"
        type="date"
        data-tip={hint(input)}
        data-tip-side="top"
        aria-label={input.label}
        on.mount={typed_date.attach(input, element)}
        on.keydown={press_key(event)}
        on.pointerdown={typed_date.note_move(input)}
        on.input={typed_date.note_change(input)}
        on.keyup={_ = typed_date.follow(input)}
        on.blur={typed_date.finish(input)}
      />
      if input == :cutting and @day is not none {
        <button class="ghost icon small" aria-label="Clear the cutting" on.click={clear_cutting()}>
          <Icon name={icons.x}/>
        </button>
      }
    </span>
  </Entry>
}

fn edits_date(press: KeyEvent) -> Bool {
  if press.ctrl or press.meta or press.alt or press.key == " " { return false }
  press.key.char_count() == 1 or press.key is "Backspace" | "Delete" | "ArrowUp" | "ArrowDown"
}

view InputSlider(input: Input) {
  scale = notebook.shown_in.scale(input)
  amount = notebook.entered.get(input)
  (lowest, highest) = notebook.entered.reach(input)
  (least, most) = if input == :checked_on {
    (notebook.today - slider_days, notebook.today + slider_days)
  } else {
    (lowest.floor_div(scale.step()), highest.ceil_div(scale.step()))
  }

  <Slider
    target={:slider(input)}
    aria-label="{input.label} slider"
    aria-valuetext={notebook.shown_in.input_text(input, amount)}
    min={least}
    max={most}
    at={amount.map(it => scale.steps(it)) else least}
    on.slide={notebook.set(input, value * scale.step())}
  />
}
