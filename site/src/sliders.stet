// A slider that a finger can scroll past. The browser's own jumps to wherever it's touched.
import browser
import ./drag { Target }

pub view Slider(target: Target, min: Int, max: Int, at: Int, on.slide: Int, ...input) {
  // The browser goes on moving the thumb after it has canceled the pointer, until the touch ends.
  var is_touched = false
  var slider: HTMLInputElement? = none

  fn slide(to: Int) {
    // With no drag and no touch, it's moved by a key or a screen reader.
    if drag.is_moving(target) or not (drag.is_under_way or @is_touched) { return on.slide(to) }

    // Left alone, the thumb would only go back once she let go.
    if @slider is some(element) { element.value = "{at}" }
  }

  <input
    type="range"
    min={min}
    max={max}
    value={at}
    on.mount={@slider = element}
    on.pointerdown={drag.begin(target, event)}
    on.touchstart={@is_touched = true}
    on.touchend={@is_touched = false}
    on.touchcancel={@is_touched = false}
    on.input={slide(value)}
    ...
  />
}
