import test_tabs { BrowserTab, css, open_blank_tab, open_tab, wait }
import time
import ./field { Input }
import ./helpers { Press, enter, headline, left_out, messages, monday_morning, open_example, press }
import ./link { altered, first_plan }

with test_tabs

test "a slider sets its input, in the units that are showing" {
  tab = open_tab("/")
  tab.type("Root depth slider", "30")
  expect tab.value("Root depth") == "3.00" and headline(tab) == "Start by Saturday, March 6"
  tab.click("Millimeters")
  tab.type("Root depth slider", "30")
  expect tab.value("Root depth") == "1.50"
}

test "a figure that shows as its limit isn't changed by a push past it" {
  tab = open_tab("/")
  tab.click("Millimeters")
  enter(tab, "Daily crop use", "15.2")
  before = tab.screen()
  tab.press_in(css(each(".entry:has(#entry-daily_use) > input", "#step-5 .handle")), "right")
  expect tab.screen() == before
}

// The example on a phone, at 5 am on Monday, June 7, 2027.
fn open_phone() -> BrowserTab {
  tab = open_blank_tab()
  tab.add_touch_screen()
  tab.resize(390, 800)
  wait((time.parse("{monday_morning}Z") else panic("that isn't a time")) - Clock.now())
  tab.visit("/")
  tab
}

// Puts a finger on a slider, this share of the way along, with room above it for a swipe.
fn touch(tab: BrowserTab, slider: Str, along: F64) -> Press {
  tab.scroll_by(css(".verdict"), 0.0, tab.bounding_box(slider).y - 450.0)
  press(tab, :finger, slider, x: tab.bounding_box(slider).width * along)
}

fn swipe_up(tab: BrowserTab, slider: Str, along: F64) {
  held = touch(tab, slider, along)
  top = tab.bounding_box(css("h1")).y
  held.move(tab, 0.0, down: -200.0)
  held.let_go(tab)
  expect tab.bounding_box(css("h1")).y < top - 100.0
}

test "a swipe that scrolls from a slider leaves the example, with no cutting and no trial" {
  set_time_limit(120s)
  tab = open_phone()
  swipe_up(tab, each("Root depth slider", "Next cutting slider", "Try longer sets"), 0.75)
  for _ in 0..2 {
    expect tab.value("Root depth") == "4.00" and tab.value("Next cutting") == ""
    expect headline(tab) == "Start by Wednesday, June 16"
    expect tab.is_disabled("Back to the example") and tab.is_disabled("Put it back")
    tab.reload()
  }
}

test "a sideways drag moves a slider, whose thumb stays put until then" {
  set_time_limit(120s)
  tab = open_phone()
  held = touch(tab, "Root depth slider", 0.5)
  expect tab.value("Root depth slider") == "40"
  held.move(tab, tab.bounding_box("Root depth slider").width / 4.0)
  held.let_go(tab)
  for _ in 0..2 {
    expect tab.value("Root depth") == "7.70" and headline(tab) == "Start by Thursday, July 1"
    tab.reload()
  }
}

test "a slider still follows its box and its keys after a swipe" {
  set_time_limit(120s)
  tab = open_phone()
  swipe_up(tab, "Root depth slider", 0.75)
  enter(tab, "Root depth", "3")
  expect tab.value("Root depth slider") == "30"
  tab.press_in("Root depth slider", "right")
  expect tab.value("Root depth") == "3.10"
}

fn every_slider(tab: BrowserTab) -> List<Text> {
  sliders = Input.all.map(it => "{it.label} slider") + ["Try longer sets", "Try another start"]
  expect tab.count(css("input[type=range]")) == sliders.size
  sliders
}

// The ways in which a touch can begin on a slider, and not be meant for it.
type Stray = up | down | slanted | wobble_then_up | tap | interrupted | escaped

fn stray(tab: BrowserTab, held: Press, way: Stray) {
  match way {
    :up => held.move(tab, 0.0, down: -200.0)
    :down => held.move(tab, 0.0, down: 200.0)
    :slanted => held.move(tab, -120.0, down: -120.0)
    :wobble_then_up => {
      held.move(tab, -11.0)
      held.move(tab, -11.0, down: -200.0)
    }
    :tap => {}
    :interrupted => {
      held.move(tab, -90.0)
      held.move(tab, -130.0)
      return tab.cancel_touch()
    }
    :escaped => {
      held.move(tab, -90.0)
      tab.press("escape")
      held.move(tab, -130.0)
    }
  }

  held.let_go(tab)
}

test "no touch that scrolls or is called off changes anything, whichever slider it began on" {
  set_time_limit(5m)
  tab = open_phone()
  tab.click("Millimeters")

  // Her own figures fall between the sliders' steps, and she has a trial under way.
  is_hers = each(false, true)
  if is_hers {
    enter(tab, "Next cutting", "2027-07-05")
    tab.type("Try longer sets", "13")
    tab.type("Try another start", "-2")
  }

  (saved, screen) = (tab.stored(:local, "settings"), tab.screen())
  for index, slider in every_slider(tab) {
    thumb = tab.value(slider)
    for way in Stray.all.filter(it => (Int(it) + index) % 2 == (if is_hers { 1 } else { 0 })) {
      stray(tab, touch(tab, slider, 0.75), way)
      expect tab.stored(:local, "settings") == saved and tab.value(slider) == thumb
    }

    expect tab.screen() == screen
  }
}

test "Escape calls off a mouse's drag of a slider, which then moves again" {
  set_time_limit(120s)
  tab = open_example()
  (slider, screen) = (each("Next cutting slider", "Try another start"), tab.screen())
  held = press(tab, :mouse, slider, x: 40.0)
  held.move(tab, 20.0)
  expect tab.screen() != screen
  tab.press("escape")
  held.move(tab, 40.0)
  held.let_go(tab)
  expect tab.screen() == screen
  tab.press("right")
  expect tab.screen() != screen
}

test "a second finger that lands on a slider during a scroll doesn't move it" {
  set_time_limit(120s)
  tab = open_phone()
  held = touch(tab, "Root depth slider", 0.75)
  held.move(tab, 0.0, down: -60.0)
  tab.finger_down("Daily crop use slider", 300.0, 10.0, finger: 2)
  tab.finger_up(finger: 2)
  held.let_go(tab)
  expect tab.is_disabled("Back to the example")
}

test "a figure that she has typed is taken before a finger moves a slider" {
  set_time_limit(120s)
  tab = open_phone()
  tab.type("Daily crop use", "0.30")
  width = tab.bounding_box("Strips slider").width
  held = touch(tab, "Strips slider", 0.6)
  held.move(tab, (0.295 - 0.6) * width)
  held.let_go(tab)
  for _ in 0..2 {
    expect tab.value("Daily crop use") == "0.30" and tab.value("Strips") == "15"
    expect headline(tab) == "Start by Sunday, June 13"
    tab.reload()
  }
}

test "a scroll leaves what she has typed in its box, and a tap on a slider takes it" {
  set_time_limit(120s)
  tab = open_phone()
  tab.type("Daily crop use", "0.30")
  swipe_up(tab, "Strips slider", 0.75)
  expect tab.is_focused("Daily crop use") and tab.is_disabled("Back to the example")
  tab.tap("Strips slider")
  expect tab.value("Strips") == "16" and headline(tab) == "Start by Saturday, June 12"
}

test "a click on a slider takes or refuses what she has typed, and then moves the slider" {
  set_time_limit(120s)
  (typed, shown, refusal, day) = each(
    ("0.30", "0.30", "", "Saturday, June 26"),
    ("0.244", "0.24", "Too many decimal places. Enter 0.24 or 0.25.", "Friday, July 2"),
  )
  (tab, slider) = (open_example(), "Water storage slider")
  far_right = tab.bounding_box(slider).width - 1.0
  tab.type("Daily crop use", typed)
  press(tab, :mouse, slider, x: far_right).let_go(tab)
  expect tab.value("Daily crop use") == shown and messages(tab).join(" ") == refusal
  expect tab.value("Water storage") == "4.00" and headline(tab) == "Start by {day}"
}

test "Escape brings back a cutting that was left out, after its slider is dragged" {
  set_time_limit(120s)
  tab = open_example()
  tab.visit("/#{altered(first_plan, "cutting=2027-06-01")}")
  expect messages(tab) == [left_out] and tab.count(css(".reason .danger")) == 0
  press(tab, :mouse, "Next cutting slider", x: 40.0).move(tab, 20.0)
  expect messages(tab).is_empty()
  tab.press("escape")
  expect tab.value("Next cutting") == "2027-06-01" and messages(tab) == [left_out]
  expect headline(tab) == "Start by Wednesday, June 16"
}
