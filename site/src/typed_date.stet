// A date that she types, from its first key until it's taken or refused. The browser's box passes
// through other dates on the way, and has no value while it's half typed. So it isn't tied to a
// var, and is left to her until she has finished.
//
// 1. `note_key` begins a draft, which remembers her field as it was.
// 2. After each key, `follow` has `dates.read` judge the box. Her field gets a good date at once,
//    and otherwise has the one that it began with.
// 3. `finish` ends the draft, keeps any refusal, and writes her field's date in the box.
import browser
import ./dates { Refusal, Typed }
import ./digits { Digits }
import ./field { Field, Input }
import ./notebook

// `earlier` is her own field as it was before she began.
data Draft { earlier: Field?, digits: Digits = Digits {} }

type Stage = settled | typing(Draft) | refused(Refusal)

var boxes = Map<Input, HTMLInputElement>()
var stages = Map<Input, Stage>()

fn stage(input: Input) -> Stage { @stages.get(input) else :settled }

pub fn is_typing(input: Input) -> Bool { stage(input) is :typing(_) }

pub fn refusal(input: Input) -> Text? {
  if stage(input) is :refused(reason) { reason.message(input) } else { none }
}

pub fn attach(input: Input, box: HTMLInputElement) {
  @boxes[input] = box
  show_saved(input)
}

pub fn show_saved(input: Input) {
  box = @boxes.get(input) else return
  box.value = dates.write(notebook.entered.get(input), "")
}

// The draft that's under way, or else a new one.
fn current_draft(input: Input) -> Draft {
  if stage(input) is :typing(draft) { draft } else { Draft { earlier: notebook.own_field } }
}

pub fn note_key(input: Input, key: Str) {
  var draft = current_draft(input)
  draft.digits.note_key(key)
  @stages[input] = :typing(draft)
}

pub fn note_move(input: Input) {
  if edit @stages.get(input) is some(:typing(draft)) { draft.digits.note_move() }
}

pub fn note_change(input: Input) {
  // If no key came first, she has picked it from the calendar, and it counts at once.
  is_picked = not is_typing(input)
  var draft = current_draft(input)
  draft.digits.note_change()
  @stages[input] = :typing(draft)
  if is_picked { finish(input) } else { _ = follow(input) }
}

// Returns the reason, if what's in the box would be refused.
pub fn follow(input: Input) -> Refusal? {
  :typing(draft) = stage(input) else return none
  box = try @boxes.get(input)
  typed = Typed { written: box.value, is_half_typed: box.validity.bad_input, digits: draft.digits }
  day = dates.read(input, typed) catch reason {
    notebook.put_back(input, draft.earlier)
    return reason
  }

  // Typing the date that she began with is no change, so the example stays the example.
  began_with = (draft.earlier else field.example(notebook.today)).get(input)
  if day == began_with { notebook.put_back(input, draft.earlier) } else { notebook.set(input, day) }
  none
}

pub fn finish(input: Input) {
  if is_typing(input) {
    @stages[input] = if follow(input) is some(reason) { :refused(reason) } else { :settled }
  }

  show_saved(input)
}

pub fn finish_all() {
  for input in @boxes.keys() { finish(input) }
}

// Drops a draft or a refusal, for when the date is set in some other way.
pub fn forget(input: Input) { @stages[input] = :settled }

pub fn forget_all() { @stages = Map() }
