// A figure in the working. A result lights up its sources, and an input can be dragged.
import ./field { Input }
import ./notebook
import ./spotlight
import ./step { Term }

const pixels_per_step = 8.0

pub view Chip(term: Term) {
  if term.figure is :input(input) {
    <Handle input={input} text={term.text}/>
  } else {
    <Outcome term={term}/>
  }
}

view Outcome(term: Term) {
  <button
    class="plain chip"
    data-glow={spotlight.glow(term.figure).name}
    aria-pressed={spotlight.pinned == term.figure}
    on.pointerenter={spotlight.point_at(term.figure)}
    on.pointerleave={spotlight.point_at(none)}
    on.click={spotlight.toggle(term.figure)}
  >
    {term.text}
  </button>
}

// Where a drag began, and what the input was then.
data Grip { pointer: Int, x: F64, amount: Int, was_example: Bool }

view Handle(input: Input, text: Str) {
  live amount = notebook.entered.get(input)
  live scale = notebook.shown_in.scale(input)
  live reach = notebook.entered.reach(input)
  var grip: Grip? = none

  fn move_to(wanted: Int) { notebook.set(input, wanted.clamp(@reach.0, @reach.1)) }

  fn take_hold(press: PointerEvent) {
    if press.button != 0 or @grip is not none { return }
    @grip = Grip {
      pointer: press.id,
      x: press.client_x,
      amount: @amount,
      was_example: notebook.is_example,
    }
  }

  fn follow(move: PointerEvent) {
    held = @grip else return
    if move.id != held.pointer { return }
    steps = ((move.client_x - held.x) / pixels_per_step).round().to_int() else return
    if steps == 0 {
      notebook.put_back(input, held.amount, held.was_example)
    } else {
      move_to(@scale.nudged(held.amount, steps))
    }
  }

  fn cancel() {
    held = @grip else return
    @grip = none
    notebook.put_back(input, held.amount, held.was_example)
  }

  fn step_by_key(press: KeyEvent) {
    wanted = match press.key {
      "ArrowRight" | "ArrowUp" => @scale.nudged(@amount, 1)
      "ArrowLeft" | "ArrowDown" => @scale.nudged(@amount, -1)
      else => return
    }

    press.prevent_default()
    move_to(wanted)
  }

  <span
    class="chip handle"
    role="slider"
    tabindex="0"
    aria-label="Drag {input.label.lower_ascii()}"
    aria-valuemin={@scale.ticks(@reach.0)}
    aria-valuemax={@scale.ticks(@reach.1)}
    aria-valuenow={@scale.ticks(@amount)}
    aria-valuetext={text}
    data-glow={spotlight.glow(:input(input)).name}
    on.pointerdown={take_hold(event)}
    on.pointermove={follow(event)}
    on.pointerup={if @grip?.pointer == event.id { @grip = none }}
    on.pointercancel={cancel()}
    on.keydown={if event.key == "Escape" { cancel() } else { step_by_key(event) }}
  >
    {text}
  </span>
}
