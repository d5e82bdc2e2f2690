// The panel of inputs. Each one can be typed, or dragged by its slider.
import browser
import icons { Icon }
import ./dates { Typed }
import ./drag
import ./field { Field, Input }
import ./model { most_days_to_cutting }
import ./notebook
import ./sliders { Slider }
import ./spotlight
import ./units { Units }

// The soil check's slider reaches this far on each side of today. Any other date can be typed.
const slider_days = 30

table hint(input: Input) -> Str {
  :storage      => "The water that roots can draw from each foot or meter of soil. Loam holds about twice what sand does."
  :fullness     => "How full the root zone was when you checked. 100% is field capacity."
  :checked_on   => "The morning when you checked the soil."
  :root_depth   => "How deep the roots draw most of their water."
  :daily_use    => "The water that the hay takes in a day, which is also called ET."
  :allowance    => "The share of a full soil's water that the hay can use before it slows down."
  :cutting      => "The morning when you'll next cut the hay. Leave it empty to plan as if the line never stops."
  :dry_days     => "How many days the water is off before you cut, so that the ground will carry the mower."
  :rate         => "The depth of water that the sprinklers put out in an hour."
  :efficiency   => "The share of that water which isn't lost to wind, evaporation or runoff."
  :set_hours    => "The length of one set, from one move until the next."
  :move_minutes => "The part of each set that goes on draining and moving the line."
  :strips       => "The number of places where the line stands, to cover the field."
}

pub view Inputs() {
  <aside class="inputs" aria-label="Your field">
    <Group title="Soil" inputs={[:storage, :fullness, :checked_on]}/>
    <Group title="Hay" inputs={[:root_depth, :daily_use, :allowance, :cutting, :dry_days]}/>
    <Group title="Sprinkler line" inputs={[:rate, :efficiency, :set_hours, :move_minutes, :strips]}>
      <label class="entry rest" data-glow={spotlight.glow(:sundays_off).name}>
        "Sundays off"
        <input
          type="checkbox"
          role="switch"
          checked={notebook.entered.sundays_off}
          on.change={notebook.set_sundays_off(checked)}
        />
      </label>
    </Group>
  </aside>
}

pub view UnitSwitch() {
  <div class="segmented" role="group" aria-label="Units">
    for choice in Units.all {
      <button
        class="small"
        aria-pressed={choice == notebook.shown_in}
        on.click={notebook.switch_units(choice)}
      >
        {choice.label}
      </button>
    }
  </div>
}

view Group(title: Str, inputs: List<Input>, children: view()) {
  <fieldset>
    <legend>{title}</legend>
    for input in inputs { <Entry input={input}/> }
    children()
  </fieldset>
}

view Entry(input: Input) {
  live amount = notebook.entered.get(input)
  live scale = notebook.shown_in.scale(input)
  var refusal: Text? = none

  task forget_refusal {
    restart on @amount, @scale

    if not input.is_date() { @refusal = none }
  }

  fn enter(typed: Str) {
    wanted = notebook.shown_in.read(input, typed, notebook.entered.amount(input))
    @refusal = if wanted is none { notebook.shown_in.refusal(input, typed) } else { none }
    if wanted is some(accepted) { notebook.set(input, accepted) }
  }

  <div class="entry" data-glow={spotlight.glow(:input(input)).name}>
    <label for="entry-{input.name}" data-tip={hint(input)} data-tip-side="top">{input.label}</label>
    if input.is_date() {
      <DateField input={input} refusal={edit @refusal}/>
    } else {
      // Retyping the figure that's showing sends no change, so typing is what clears a refusal. A
      // handler on the field itself would put its text back at each key.
      <span class="amount" on.input={@refusal = none}>
        <input
          id="entry-{input.name}"
          data-tip={hint(input)}
          data-tip-side="top"
          inputmode="decimal"
          autocomplete="off"
          value={@scale.number(notebook.entered.amount(input))}
          on.change={enter(value)}
        />
        <span class="unit">{@scale.unit}</span>
      </span>
    }
    <InputSlider input={input}/>
    if @refusal is some(refusal) { <p role="alert">{refusal}</p> }
    if input == :cutting and @amount is not none and notebook.cutting is none {
      <p role="alert">
        "Left out: a cutting must be 1 to {most_days_to_cutting} days after the soil check."
      </p>
    }
  </div>
}

// `earlier` is her own field as it was before she began. `digits` are the last that she typed in a
// row, and `has_moved` is true once anything else has followed them.
data Typing { earlier: Field?, digits: Text = "", has_moved: Bool = false }

// The browser's box passes through other dates as she types, and has no value while it's half
// typed. So it's left to her until she has finished, and isn't tied to a var.
view DateField(input: Input, edit refusal: Text?) {
  live amount = notebook.entered.get(input)
  var box: HTMLInputElement? = none
  var typing: Typing? = none

  fn show_saved() {
    element = @box else return
    element.value = dates.write(@amount, "")
  }

  task follow_notebook {
    run while @typing is none
    restart on @amount, @box is none

    show_saved()
  }

  task start_afresh {
    restart on notebook.times_replaced

    (@typing, @refusal) = (none, none)
  }

  // Her field has the date in the box if that's a good one, and is otherwise as it was. This
  // returns the reason in that case.
  fn follow_box() -> Text? {
    (element, so_far) = (try @box, try @typing)

    // A lone 0 isn't yet in the box, as the browser tells it.
    is_blank = element.value == "" and not element.validity.bad_input and so_far.digits == ""
    typed = Typed { written: element.value, is_blank, digits: so_far.digits }
    wanted = dates.read(input, typed)
    notebook.retype_date(input, wanted, so_far.earlier)
    if wanted is :refused { dates.refusal(input, typed) } else { none }
  }

  // Stet adds a notice of its own if a bad date is still there once the box has been left.
  task finish_before_drag {
    restart on drag.boxes_left

    finish()
  }

  fn finish() {
    if follow_box() is some(reason) { @refusal = reason }
    @typing = none
    show_saved()
  }

  fn note_move() {
    if edit @typing is some(so_far) { so_far.has_moved = true }
  }

  fn note_key(press: KeyEvent) {
    if press.key == "Enter" { return finish() }
    if not is_typing(press) { return note_move() }
    so_far = @typing else Typing { earlier: notebook.own_field }

    // The box passes over a "/", and an erasure or an arrow ends the row of digits.
    var digits: Text = if so_far.has_moved or press.key.size > 1 { "" } else { so_far.digits }
    if press.key[0].is_digit() { digits += press.key }
    (@typing, @refusal) = (Typing { earlier: so_far.earlier, digits }, none)
  }

  fn note_change() {
    @refusal = none
    if edit @typing is some(typing) {
      if typing.has_moved { typing.digits = "" }
      _ = follow_box()
    } else {
      // She has picked it from the calendar.
      @typing = Typing { earlier: notebook.own_field }
      finish()
    }
  }

  fn clear() {
    (@typing, @refusal) = (none, none)
    notebook.set(:cutting, none)
    Window.focus("entry-cutting")
  }

  // A box sends no input as it goes from half typed to blank, so it's looked at after each key too.
  <span class="date">
    <input
      id="entry-{input.name}"
      type="date"
      data-tip={hint(input)}
      data-tip-side="top"
      aria-label={input.label}
      on.mount={@box = element}
      on.keydown={note_key(event)}
      on.pointerdown={note_move()}
      on.input={note_change()}
      on.keyup={_ = follow_box()}
      on.blur={finish()}
    />
    if input == :cutting and @amount is not none {
      <button class="ghost icon small" aria-label="Clear the cutting" on.click={clear()}>
        <Icon name={icons.x}/>
      </button>
    }
  </span>
}

fn is_typing(press: KeyEvent) -> Bool {
  if press.ctrl or press.meta or press.alt or press.key == " " { return false }
  press.key.char_count() == 1 or press.key is "Backspace" | "Delete" | "ArrowUp" | "ArrowDown"
}

view InputSlider(input: Input) {
  scale = notebook.shown_in.scale(input)
  amount = notebook.entered.get(input)
  (lowest, highest) = notebook.entered.reach(input)
  (least, most) = if input == :checked_on {
    (notebook.today - slider_days, notebook.today + slider_days)
  } else {
    (lowest.floor_div(scale.step()), highest.ceil_div(scale.step()))
  }

  <Slider
    target={:slider(input)}
    aria-label="{input.label} slider"
    aria-valuetext={notebook.shown_in.input_text(input, amount)}
    min={least}
    max={most}
    at={amount.map(it => scale.steps(it)) else least}
    on.slide={notebook.set(input, value * scale.step())}
  />
}
