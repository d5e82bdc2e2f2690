// The drag that's under way. It's the page's and not the figure's, since a new verdict can take
// away the step that she took hold of.
import browser
import ./field { Input }
import ./notebook

const pixels_per_step = 8.0

// Where a drag began, and what the input was then.
data Grip { pointer: Int, x: F64, input: Input, amount: Int, was_example: Bool }

var grip: Grip? = none

pub fn take_hold(input: Input, press: PointerEvent) {
  if press.button != 0 or @grip is not none { return }
  @grip = Grip {
    pointer: press.id,
    x: press.client_x,
    input,
    amount: notebook.entered.get(input),
    was_example: notebook.is_example,
  }
}

pub fn listen() {
  document.on_pointermove(move => follow(move.pointer_id, move.client_x))
  document.on_pointerup(lift => if @grip?.pointer == lift.pointer_id { @grip = none })
  document.on_pointercancel(lost => if @grip?.pointer == lost.pointer_id { call_off() })
  document.on_keydown(press => if press.key == "Escape" { call_off() }, capture: true)
}

// Moves an input some steps on from the amount `from`, as far as it reaches.
pub fn nudge(input: Input, from: Int, steps: Int) {
  (least, most) = notebook.entered.reach(input)
  notebook.set(input, notebook.shown_in.scale(input).nudged(from, steps).clamp(least, most))
}

fn follow(pointer: Int, x: F64) {
  held = @grip else return
  if pointer != held.pointer { return }
  steps = ((x - held.x) / pixels_per_step).round().to_int() else return
  if steps == 0 {
    notebook.put_back(held.input, held.amount, held.was_example)
  } else {
    nudge(held.input, held.amount, steps)
  }
}

fn call_off() {
  held = @grip else return
  @grip = none
  notebook.put_back(held.input, held.amount, held.was_example)
}
