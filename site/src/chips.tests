import test_tabs { BrowserTab, css, open_tab }
import ./helpers { enter, headline, open_with_cutting }

with test_tabs

fn lit_inputs(tab: BrowserTab) -> List<Text> { tab.texts(css(".entry[data-glow$=source] label")) }

test "pointing at a result lights its own sum, and the figures behind that" {
  tab = open_tab("/")
  tab.hover(css("#step-2 .outcome .chip"))
  expect tab.texts(css("#step-2 [data-glow=source]")) == ["8.00 in", "55%"]
  expect tab.texts(css(".working [data-glow=earlier_source]")) == ["2.00 in/ft", "4.00 ft"]
  expect lit_inputs(tab) == ["Water storage", "Root depth", "Usable before stress"]
  tab.hover(css("h1"))
  expect lit_inputs(tab).is_empty()
}

test "a tap keeps the light on, until a second tap or Escape" {
  tab = open_tab("/")
  trip = css("#step-7 .outcome .chip")
  tab.tap(trip)
  expect lit_inputs(tab) == ["Hours between moves", "Strips"]
  if each(true, false) { tab.tap(trip) } else { tab.press("escape") }
  expect lit_inputs(tab).is_empty()
}

test "the date comes from every input" {
  tab = open_tab("/")
  tab.click("Sundays off")
  tab.hover(css(".verdict .chip"))
  expect tab.count(css(".entry[data-glow$=source]")) == 12
}

const roots = "Drag root depth"

test "dragging a figure in the working moves the date, until it's let go" {
  tab = open_tab("/")
  tab.point_at(roots, 10.0, 10.0)
  tab.pointer_down()
  tab.point_at(roots, 90.0, 10.0)
  expect tab.value("Root depth") == "5.00" and headline(tab) == "Start by Sunday, March 14"
  tab.pointer_up()
  tab.point_at(roots, 30.0, 10.0)
  expect tab.value("Root depth") == "5.00"
}

test "a drag that's brought back or escaped leaves the exact figure" {
  tab = open_tab("/")
  tab.click("Millimeters")
  tab.point_at(roots, 10.0, 10.0)
  tab.pointer_down()
  tab.point_at(roots, 26.0, 10.0)
  expect tab.value("Root depth") == "1.30"
  if each(true, false) { tab.point_at(roots, 11.0, 10.0) } else { tab.press("escape") }
  tab.pointer_up()
  tab.click("Inches")
  expect tab.texts(css("#step-1 .sum")) == ["2.00 in/ft × 4.00 ft = 8.00 in"]
}

test "a touch that's interrupted puts the figure back" {
  tab = open_tab("/")
  tab.finger_down(roots, 10.0, 10.0)
  tab.finger_move(roots, 90.0, 10.0)
  expect tab.value("Root depth") == "5.00"
  tab.cancel_touch()
  expect tab.value("Root depth") == "4.00"
}

test "the arrow keys move a figure, even the date" {
  tab = open_tab("/")
  tab.press_in(roots, "left")
  tab.press_in("Drag checked on", "right")
  expect tab.value("Root depth") == "3.90" and tab.value("Checked on") == "2027-03-02"
}

test "a second finger neither moves a figure nor ends its drag" {
  tab = open_tab("/")
  tab.finger_down(roots, 10.0, 10.0)
  tab.finger_move(roots, 50.0, 10.0)
  tab.finger_down(roots, 20.0, 10.0, finger: 2)
  tab.finger_move(roots, 22.0, 10.0, finger: 2)
  expect tab.value("Root depth") == "4.50"
  tab.finger_up(finger: 2)
  tab.finger_move(roots, 90.0, 10.0)
  expect tab.value("Root depth") == "5.00"
}

test "a scroll that begins on a figure leaves the example as the example" {
  tab = open_tab("/")
  tab.finger_down(roots, 10.0, 10.0)
  tab.finger_move(roots, 18.0, 10.0)
  tab.cancel_touch()
  expect tab.is_visible("This is an example field. Drag or type your own figures.")
}

type Ending = brought_back | escaped | interrupted

test "however a drag is called off, the whole page is as it was, even after a reload" {
  set_time_limit(120s)
  tab = open_tab("/")
  tab.click("Millimeters")

  // The example, her own field, and her own field with the example's figures.
  for strips in each([], ["10"], ["10", "16"]) { enter(tab, "Strips", strips) }
  before = tab.screen()
  for handle in [roots, "Drag soil moisture", "Drag checked on"] {
    for ending in Ending.all {
      tab.focus(handle)
      tab.finger_down(handle, 10.0, 10.0)
      tab.finger_move(handle, 42.0, 10.0)
      expect tab.screen() != before
      match ending {
        :brought_back => tab.finger_move(handle, 10.0, 10.0)
        :escaped => tab.press("escape")
        :interrupted => tab.cancel_touch()
      }

      if ending != :interrupted { tab.finger_up() }
      expect tab.screen() == before
    }
  }

  tab.reload()
  expect tab.screen() == before
}

test "the date for a cutting lights that up too" {
  tab = open_with_cutting("07-05")
  tab.click("Sundays off")
  tab.hover(css(".verdict .chip"))
  expect tab.count(css(".entry[data-glow$=source]")) == 14
}

test "the cutting can be dragged through every answer, and stops while it still counts" {
  set_time_limit(120s)
  (tab, cutting) = (open_with_cutting("06-25"), "Drag next cutting")
  tab.point_at(cutting, 10.0, 10.0)
  tab.pointer_down()
  tab.point_at(cutting, -200.0, 10.0)
  expect tab.value("Next cutting") == "2027-06-08"
    and headline(tab) == "No water needed before the cutting"
  tab.point_at(cutting, 90.0, 10.0)
  expect tab.value("Next cutting") == "2027-07-05" and headline(tab) == "Start by Tuesday, June 15"
  tab.press("escape")
  tab.pointer_up()
  tab.press_in("Drag dry days before it", "left")
  expect tab.value("Next cutting") == "2027-06-25" and headline(tab) == "Start by Monday, June 14"
}
