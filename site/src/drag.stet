// The drag that's under way. It's the page's and not the figure's, since a new verdict can take
// away the step that she took hold of.
import browser
import ./field { Field, Input }
import ./notebook
import ./survey
import ./trial { Trial }
import ./typed_date

const pixels_per_step = 8.0

// Until a finger has gone this far sideways, it may be about to scroll.
const pixels_to_take_hold = 8.0

pub type Target = figure(Input) | slider(Input) | trial_slider

// What there was when she took hold.
data Before { own_field: Field?, entered: Field, trial: Trial }

type Stage = pressed | moving(Before) | called_off

// `x` and `y` are where she pressed.
data Grip { target: Target, pointer: Int, x: F64, y: F64, stage: Stage }

var grip: Grip? = none

pub live is_under_way = @grip is not none

pub fn is_moving(target: Target) -> Bool {
  @grip is some(held) and held.target == target and held.stage is :moving(_)
}

pub fn begin(target: Target, press: PointerEvent) {
  if press.button != 0 or @is_under_way { return }
  @grip = Grip { target, pointer: press.id, x: press.client_x, y: press.client_y, stage: :pressed }

  if not press.touch { take_hold(press.client_x) }
}

pub fn listen() {
  document.on_pointermove(move => {
    if @grip?.pointer != move.pointer_id { return }

    // The page doesn't hear her let go if a menu of the browser's has opened meanwhile.
    if move.buttons == 0 { @grip = none } else { follow(move.client_x, move.client_y) }
  })

  document.on_pointerup(lift => {
    if @grip?.pointer != lift.pointer_id { return }

    // A tap moves nothing, but she has still gone on from what she typed.
    if @grip?.stage is some(:pressed) { tap() }
    @grip = none
  })

  // The browser sends this when it takes a touch over, to scroll.
  document.on_pointercancel(lost => {
    if @grip?.pointer != lost.pointer_id { return }
    call_off()
    @grip = none
  })

  document.on_keydown(press => if press.key == "Escape" { call_off() }, capture: true)
}

// Moves an input some steps on from the amount `from`, as far as it reaches.
pub fn nudge(input: Input, from: Int?, steps: Int) {
  (least, most) = notebook.entered.reach(input)

  // Another tab may have emptied the cutting since she pressed it.
  amount = from else return notebook.set(input, least)
  notebook.set(input, notebook.shown_in.scale(input).nudged(amount, steps).clamp(least, most))
}

// This takes or refuses what she has typed. A finger wouldn't leave the box by itself, and a mouse
// would only do so after its press. The box's own handlers can't run until this waits.
fn leave_box() {
  box = document.active_element else return
  if not box.matches("input:not([type=range])") { return }

  // Stet adds a notice of its own if a bad date is still there once its box has been left.
  typed_date.finish_all()
  box.blur()
  await next_draw()
}

action tap() {
  skip if running

  await leave_box()
}

action take_hold(x: F64) {
  restart if running

  await leave_box()
  before = Before { own_field: notebook.own_field, entered: notebook.entered, trial: survey.tried }
  if edit @grip is some(held) and held.stage is :pressed { held.stage = :moving(before) }
  move_figure(x)
}

fn follow(x: F64, y: F64) {
  held = @grip else return
  if held.stage is not :pressed { return move_figure(x) }
  sideways = (x - held.x).abs()
  if sideways >= pixels_to_take_hold and sideways > (y - held.y).abs() { take_hold(x) }
}

fn move_figure(x: F64) {
  // The browser moves a slider itself.
  some(Grip { target: :figure(input), stage: :moving(before), x: start, .. }) = @grip else return
  steps = ((x - start) / pixels_per_step).round().to_int() else return
  if steps == 0 {
    notebook.put_back(input, before.own_field)
  } else {
    nudge(input, before.entered.get(input), steps)
  }
}

fn call_off() {
  held = @grip else return
  @grip = Grip { ..held, stage: :called_off }
  :moving(before) = held.stage else return
  match held.target {
    :figure(input) | :slider(input) => notebook.put_back(input, before.own_field)
    :trial_slider => survey.try_out(before.trial)
  }
}
