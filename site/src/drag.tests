import test_tabs { BrowserTab, css, open_tab, role, wait }
import ./calendar
import ./field { Field, Input }
import ./helpers { Hand, Press, enter, headline, left_out, open_example, open_with_cutting, press }
import ./link { Plan }
import ./units { Units }
import ./working { Working }

with test_tabs

const roots = "Drag root depth"
const no_water = "No water needed before the cutting"

test "dragging a figure in the working moves the date, until it's let go" {
  tab = open_tab("/")
  held = press(tab, :mouse, roots)
  held.move(tab, 80.0)
  expect tab.value("Root depth") == "5.00" and headline(tab) == "Start by Sunday, March 14"
  held.let_go(tab)
  tab.point_at(roots, 30.0, 10.0)
  expect tab.value("Root depth") == "5.00"
}

test "a drag that's brought back or escaped leaves the exact figure" {
  tab = open_tab("/")
  tab.click("Millimeters")
  held = press(tab, :mouse, roots)
  held.move(tab, 16.0)
  expect tab.value("Root depth") == "1.30"
  if each(true, false) { held.move(tab, 1.0) } else { tab.press("escape") }
  held.let_go(tab)
  tab.click("Inches")
  expect tab.texts(css("#step-1 .sum")) == ["2.00 in/ft × 4.00 ft = 8.00 in"]
}

test "a touch that's interrupted puts the figure back" {
  tab = open_tab("/")
  press(tab, :finger, roots).move(tab, 80.0)
  expect tab.value("Root depth") == "5.00"
  tab.cancel_touch()
  expect tab.value("Root depth") == "4.00"
}

test "a second finger neither moves a figure nor ends its drag" {
  tab = open_tab("/")
  held = press(tab, :finger, roots)
  held.move(tab, 40.0)
  tab.finger_down(roots, 20.0, 10.0, finger: 2)
  tab.finger_move(roots, 22.0, 10.0, finger: 2)
  expect tab.value("Root depth") == "4.50"
  tab.finger_up(finger: 2)
  held.move(tab, 80.0)
  expect tab.value("Root depth") == "5.00"
}

test "a scroll that begins on a figure leaves the example as the example" {
  tab = open_tab("/")
  press(tab, :finger, roots).move(tab, 8.0)
  tab.cancel_touch()
  expect tab.is_visible("This is an example field. Drag or type your own figures.")
}

type Ending = brought_back | escaped | interrupted

test "however a drag is called off, the whole page is as it was, even after a reload" {
  set_time_limit(120s)
  tab = open_tab("/")
  tab.click("Millimeters")

  // The example, her own field, and her own field with the example's figures.
  for strips in each([], ["10"], ["10", "16"]) { enter(tab, "Strips", strips) }
  before = tab.screen()
  for handle in [roots, "Drag soil moisture", "Drag checked on"] {
    for ending in Ending.all {
      tab.focus(handle)
      held = press(tab, :finger, handle)
      held.move(tab, 32.0)
      expect tab.screen() != before
      match ending {
        :brought_back => held.move(tab, 0.0)
        :escaped => tab.press("escape")
        :interrupted => tab.cancel_touch()
      }

      if ending != :interrupted { held.let_go(tab) }
      expect tab.screen() == before
    }
  }

  tab.reload()
  expect tab.screen() == before
}

test "the cutting can be dragged through every answer, and stops while it still counts" {
  set_time_limit(120s)
  tab = open_with_cutting("06-25")
  held = press(tab, :mouse, "Drag next cutting")
  held.move(tab, -210.0)
  expect tab.value("Next cutting") == "2027-06-08" and headline(tab) == no_water
  held.move(tab, 80.0)
  expect tab.value("Next cutting") == "2027-07-05" and headline(tab) == "Start by Tuesday, June 15"
  tab.press("escape")
  held.let_go(tab)
  tab.press_in("Drag dry days before it", "left")
  expect tab.value("Next cutting") == "2027-06-25" and headline(tab) == "Start by Monday, June 14"
}

// It goes by way of the points in between, as a hand does.
fn drag(tab: BrowserTab, sentence: Str, label: Str, right: F64) -> Press {
  held = press(tab, :mouse, figure_in(tab, sentence, label))
  for part in [0.5, 0.8, 1.0] { held.move(tab, right * part) }
  held
}

fn figure_in(tab: BrowserTab, sentence: Str, label: Str) -> Text {
  index = tab.texts(css(".sentence")).find_where(it => it.starts_with(sentence))
    else panic("no step says that")
  css("#step-{index + 1} [aria-label='Drag {label}']")
}

test "a drag goes on when no water is needed any more, and can be called off" {
  set_time_limit(120s)
  tab = open_with_cutting("06-25")
  held = drag(tab, "Each strip needs at least", "daily crop use", -40.0)
  expect tab.value("Daily crop use") == "0.19" and headline(tab) == no_water
  if each(true, false) { tab.press("escape") } else { held.move(tab, 0.0) }
  tab.pointer_up()
  expect tab.value("Daily crop use") == "0.24" and headline(tab) == "Start by Sunday, June 13"
}

test "the soil check can be dragged past the cutting, and called off" {
  set_time_limit(120s)
  tab = open_with_cutting("06-25")
  _ = drag(tab, "The hay has to last", "checked on", 200.0)
  expect tab.value("Checked on") == "2027-07-02" and tab.is_visible(left_out)
  expect headline(tab) == "Start by Sunday, July 11"
  tab.press("escape")
  expect tab.value("Checked on") == "2027-06-07" and headline(tab) == "Start by Sunday, June 13"
}

test "a drag goes on when water comes to be needed, and can be called off" {
  set_time_limit(120s)
  tab = open_with_cutting("06-20")
  expect headline(tab) == no_water
  _ = drag(tab, "With no water", "daily crop use", 80.0)
  expect tab.value("Daily crop use") == "0.34" and headline(tab) == "Start by Tuesday, June 8"
  tab.press("escape")
  expect tab.value("Daily crop use") == "0.24" and headline(tab) == no_water
}

fn box_of(tab: BrowserTab, input: Input) -> Text { tab.value(css("#entry-{input.name}")) }

// What an input's box shows once it's been dragged this many steps of 8 px.
fn dragged(plan: Field, input: Input, steps: Int) -> Text {
  (scale, (least, most)) = (Units.us.scale(input), plan.reach(input))
  amount = (plan.amount(input) + steps * scale.step()).clamp(least, most)
  if input.is_date() { calendar.to_date(amount).text() } else { scale.number(amount) }
}

test "every blue figure follows the pointer through any verdict, until it's called off" {
  set_time_limit(5m)
  tab = open_example()
  tab.resize(2000, 900)
  example = field.example(field.june_monday)

  // These have a start for good, a start before a cutting, no need for water, and no start.
  plan = each(
    Field { ..example, sundays_off: true },
    Field { ..example, cutting: example.checked_on + 18 },
    Field { ..example, cutting: example.checked_on + 13 },
    Field { ..example, cutting: example.checked_on + 28, fullness: 50 },
  )
  tab.visit("/#{Plan { entered: plan, shown_in: :us }.text()}")
  wait(20s)
  (saved, screen) = (tab.stored(:local, "settings"), tab.screen())
  var turn = 0
  for index, shown in Working(plan, :us).steps {
    for term in shown.terms() {
      :input(input) = term.figure else continue
      turn += 1
      handle = css("#step-{index + 1} [aria-label='Drag {input.label.lower_ascii()}']")
      held = press(tab, Hand.all[turn % 2], handle)
      for steps in [30, -15] {
        held.move(tab, 8.0 * F64(steps))
        expect box_of(tab, input) == dragged(plan, input, steps)
      }

      if turn % 3 == 0 { held.move(tab, 0.0) } else { tab.press("escape") }
      held.let_go(tab)
      expect tab.stored(:local, "settings") == saved and tab.screen() == screen
    }
  }

  expect turn >= 10
}

test "a drag begins from a figure that she has just typed, and Escape goes back to it" {
  set_time_limit(120s)
  (right, is_escaped, wanted) =
    each((2.0, false, "0.30"), (8.0, false, "0.31"), (8.0, true, "0.30"))
  tab = open_example()
  tab.type("Daily crop use", "0.30")
  held = press(tab, :mouse, css("#step-5 .handle"))
  held.move(tab, right)
  if is_escaped { tab.press("escape") }
  held.let_go(tab)
  expect tab.value("Daily crop use") == wanted
  if wanted == "0.30" { expect headline(tab) == "Start by Saturday, June 12" }
}

fn outcome(tab: BrowserTab, input: Input) -> (Text?, Text, List<Text>) {
  (tab.stored(:local, "settings"), box_of(tab, input), tab.texts(css("[role=alert], .cost p")))
}

test "taking hold of anything does just what it would if she had pressed Enter first" {
  set_time_limit(5m)
  (input, text, sentence) = each(
    (Input.daily_use, "0.30", "Each strip needs at least"),
    (Input.dry_days, "15", "The water goes off first"),
    (Input.checked_on, "2027-06-09", "The hay has to last"),
    (Input.cutting, "0027-07-05", "You cut in the morning"),
  )
  tab = open_with_cutting("07-05")
  tab.resize(1400, 900)
  saved = tab.stored(:local, "settings")
  own = figure_in(tab, sentence, input.label.lower_ascii())
  for turn, target in [own, "{input.label} slider", "Strips slider", "Try longer sets"] {
    for hand in Hand.all {
      var outcomes = List<(Text?, Text, List<Text>)>()
      for presses_enter in [true, false] {
        tab.store(:local, "settings", saved)
        tab.reload()
        tab.type(role(:field, input.label), text)
        if presses_enter { tab.press("enter") }
        held = press(tab, hand, target)
        held.move(tab, 24.0)
        outcomes.push(outcome(tab, input))
        if (turn + Int(hand)) % 2 == 0 { tab.press("escape") }
        held.let_go(tab)
        outcomes.push(outcome(tab, input))
      }

      expect outcomes[2..] == outcomes[..2]
    }
  }
}

test "a drag goes on if what she typed takes away the step that she pressed" {
  set_time_limit(120s)
  tab = open_with_cutting("06-25")
  tab.type("Daily crop use", "0.19")
  held =
    press(tab, each(Hand.mouse, Hand.finger), figure_in(tab, "Each strip needs", "daily crop use"))
  held.move(tab, 16.0)
  expect tab.value("Daily crop use") == "0.21" and headline(tab) == no_water
  tab.press("escape")
  expect tab.value("Daily crop use") == "0.19"
}
