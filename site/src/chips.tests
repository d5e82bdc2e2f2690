import test_tabs { BrowserTab, css, open_tab }
import ./helpers { open_with_cutting }

with test_tabs

fn lit_inputs(tab: BrowserTab) -> List<Text> { tab.texts(css(".entry[data-glow$=source] label")) }

test "pointing at a result lights its own sum, and the figures behind that" {
  tab = open_tab("/")
  tab.hover(css("#step-2 .outcome .chip"))
  expect tab.texts(css("#step-2 [data-glow=source]")) == ["8.00 in", "55%"]
  expect tab.texts(css(".working [data-glow=earlier_source]")) == ["2.00 in/ft", "4.00 ft"]
  expect lit_inputs(tab) == ["Water storage", "Root depth", "Usable before stress"]
  tab.hover(css("h1"))
  expect lit_inputs(tab).is_empty()
}

test "a tap keeps the light on, until a second tap or Escape" {
  tab = open_tab("/")
  trip = css("#step-7 .outcome .chip")
  tab.tap(trip)
  expect lit_inputs(tab) == ["Hours between moves", "Strips"]
  if each(true, false) { tab.tap(trip) } else { tab.press("escape") }
  expect lit_inputs(tab).is_empty()
}

test "the date comes from every input" {
  tab = open_tab("/")
  tab.click("Sundays off")
  tab.hover(css(".verdict .chip"))
  expect tab.count(css(".entry[data-glow$=source]")) == 12
}

test "the arrow keys move a figure, even the date" {
  tab = open_tab("/")
  tab.press_in("Drag root depth", "left")
  tab.press_in("Drag checked on", "right")
  expect tab.value("Root depth") == "3.90" and tab.value("Checked on") == "2027-03-02"
}

test "the date for a cutting lights that up too" {
  tab = open_with_cutting("07-05")
  tab.click("Sundays off")
  tab.hover(css(".verdict .chip"))
  expect tab.count(css(".entry[data-glow$=source]")) == 14
}
