import test_tabs { BrowserTab, css }
import ./inputs { headline, left_out, open_with_cutting }

with test_tabs

// A place in the window. What was pressed there may go, so moves are measured from the headline,
// which is always in sight.
pub data Spot { x: F64, y: F64 }

fn point_beside(tab: BrowserTab, spot: Spot, right: F64) {
  origin = tab.bounding_box(css(".verdict"))
  tab.point_at(css(".verdict"), spot.x + right - origin.x, spot.y - origin.y)
}

pub fn press_mouse(tab: BrowserTab, target: Str) -> Spot {
  tab.point_at(target, 10.0, 10.0)
  box = tab.bounding_box(target)
  tab.pointer_down()
  Spot { x: box.x + 10.0, y: box.y + 10.0 }
}

// It goes by way of the points in between, as a hand does.
pub fn drag_mouse(tab: BrowserTab, spot: Spot, right: F64) {
  for part in [0.5, 0.8, 1.0] { point_beside(tab, spot, right * part) }
}

pub fn figure_in(tab: BrowserTab, sentence: Str, label: Str) -> Text {
  index = tab.texts(css(".sentence")).find_where(it => it.starts_with(sentence))
    else panic("no step says that")
  css("#step-{index + 1} [aria-label='Drag {label}']")
}

const no_water = "No water needed before the cutting"

test "a drag goes on when no water is needed any more, and can be called off" {
  set_time_limit(120s)
  tab = open_with_cutting("06-25")
  spot = press_mouse(tab, figure_in(tab, "Each strip needs at least", "daily crop use"))
  drag_mouse(tab, spot, -40.0)
  expect tab.value("Daily crop use") == "0.19" and headline(tab) == no_water
  if each(true, false) { tab.press("escape") } else { drag_mouse(tab, spot, 0.0) }
  tab.pointer_up()
  expect tab.value("Daily crop use") == "0.24" and headline(tab) == "Start by Sunday, June 13"
}

test "the soil check can be dragged past the cutting, and called off" {
  set_time_limit(120s)
  tab = open_with_cutting("06-25")
  drag_mouse(tab, press_mouse(tab, figure_in(tab, "The hay has to last", "checked on")), 200.0)
  expect tab.value("Checked on") == "2027-07-02" and tab.is_visible(left_out)
  expect headline(tab) == "Start by Sunday, July 11"
  tab.press("escape")
  expect tab.value("Checked on") == "2027-06-07" and headline(tab) == "Start by Sunday, June 13"
}

test "a drag goes on when water comes to be needed, and can be called off" {
  set_time_limit(120s)
  tab = open_with_cutting("06-20")
  expect headline(tab) == no_water
  drag_mouse(tab, press_mouse(tab, figure_in(tab, "With no water", "daily crop use")), 80.0)
  expect tab.value("Daily crop use") == "0.34" and headline(tab) == "Start by Tuesday, June 8"
  tab.press("escape")
  expect tab.value("Daily crop use") == "0.24" and headline(tab) == no_water
}
