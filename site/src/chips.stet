// A figure in the working. A result lights up its sources, and an input can be dragged.
import ./drag
import ./field { Input }
import ./notebook
import ./spotlight
import ./step { Term }

pub view Chip(term: Term) {
  if term.figure is :input(input) {
    <Handle input={input} text={term.text}/>
  } else {
    <Outcome term={term}/>
  }
}

view Outcome(term: Term) {
  <button
    class="plain chip"
    data-glow={spotlight.glow(term.figure).name}
    aria-pressed={spotlight.pinned == term.figure}
    on.pointerenter={spotlight.point_at(term.figure)}
    on.pointerleave={spotlight.point_at(none)}
    on.click={spotlight.toggle(term.figure)}
  >
    {term.text}
  </button>
}

view Handle(input: Input, text: Str) {
  live amount = notebook.entered.get(input)
  live scale = notebook.shown_in.scale(input)
  live reach = notebook.entered.reach(input)

  fn step_by_key(press: KeyEvent) {
    steps = match press.key {
      "ArrowRight" | "ArrowUp" => 1
      "ArrowLeft" | "ArrowDown" => -1
      else => return
    }

    press.prevent_default()
    drag.nudge(input, @amount, steps)
  }

  // Having `on.pointermove` keeps the pointer here, so that it lights nothing that it passes over.
  <span
    class="chip handle"
    role="slider"
    tabindex="0"
    aria-label="Drag {input.label.lower_ascii()}"
    aria-valuemin={@scale.ticks(@reach.0)}
    aria-valuemax={@scale.ticks(@reach.1)}
    aria-valuenow={@amount.map(it => @scale.ticks(it))}
    aria-valuetext={text}
    data-glow={spotlight.glow(:input(input)).name}
    on.pointerdown={drag.begin(:figure(input), event)}
    on.pointermove={}
    on.keydown={step_by_key(event)}
  >
    {text}
  </span>
}
