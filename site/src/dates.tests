import test_tabs { BrowserTab, css, role }
import ./inputs { enter, headline, open_at, open_with_cutting }
import ./link { first_plan }

with test_tabs

const checked_on = "Checked on"
const cutting = "Next cutting"
const no_such_day = "That date is unfinished, or there's no such day."
const short_year = "Enter the year in full."
const checked_range = "Enter a year from 2000 to 2099."

// Types a key at a time, from the month on.
pub fn type_date(tab: BrowserTab, label: Str, keys: Str) {
  // This moves the test to Chromium, whose box holds other dates along the way.
  _ = tab.bounding_box(label)
  tab.focus(label)
  for key in keys.chars { tab.press("{key}") }
}

fn click_away(tab: BrowserTab) { tab.click(css("h1")) }

fn messages(tab: BrowserTab) -> List<Text> { tab.texts(role(:alert)) }

fn open_example() -> BrowserTab { open_at("2027-06-07T05:00:00") }

test "a mistyped soil check is refused, and leaves the example" {
  set_time_limit(120s)
  (keys, reason) = each(("06/31/2027", no_such_day), ("01/01/1999", checked_range))
  tab = open_example()
  type_date(tab, checked_on, keys)
  if each(false, true) {
    tab.press("enter")
    expect messages(tab) == [reason] and tab.value(checked_on) == "2027-06-07"
  }

  click_away(tab)
  expect messages(tab) == [reason]
  for _ in 0..2 {
    expect tab.value(checked_on) == "2027-06-07" and headline(tab) == "Start by Wednesday, June 16"
    expect tab.is_disabled("Back to the example")
    tab.reload()
  }
}

test "a soil check needs its year in full, and a good one ends the refusal" {
  set_time_limit(120s)
  tab = open_example()
  enter(tab, checked_on, "2026-08-20")
  click_away(tab)
  type_date(tab, checked_on, "06/07/27")
  click_away(tab)
  expect messages(tab) == [short_year] and tab.value(checked_on) == "2026-08-20"
  type_date(tab, checked_on, "06/12/2027")
  expect messages(tab).is_empty() and headline(tab) == "Start by Monday, June 21"
  click_away(tab)
  expect messages(tab).is_empty() and headline(tab) == "Start by Monday, June 21"
}

test "a mistyped cutting leaves the one that she had, and only emptying the box clears it" {
  set_time_limit(120s)
  tab = open_with_cutting("06-25")
  click_away(tab)
  for (keys, reason) in [("06/31", no_such_day), ("07/05/27", short_year)] {
    type_date(tab, cutting, keys)
    click_away(tab)
    expect messages(tab) == [reason] and tab.value(cutting) == "2027-06-25"
    expect headline(tab) == "Start by Sunday, June 13"
  }

  type_date(tab, cutting, "07/05/2027")
  click_away(tab)
  expect messages(tab).is_empty() and headline(tab) == "Start by Tuesday, June 15"
  tab.focus(cutting)
  for key in ["backspace", "right", "backspace", "right", "backspace"] { tab.press(key) }
  for _ in 0..2 {
    expect messages(tab).is_empty() and headline(tab) == "Start by Wednesday, June 16"
    click_away(tab)
  }
}

// A half-typed box has no value either, but it's invalid.
fn is_blank(tab: BrowserTab) -> Bool {
  tab.value(cutting) == "" and tab.count(css("#entry-cutting:invalid")) == 0
}

test "a mistyped first cutting leaves the box empty, and a link ends the refusal" {
  set_time_limit(120s)
  tab = open_example()
  type_date(tab, cutting, each("06/31/2027", "07/05"))
  click_away(tab)
  expect messages(tab) == [no_such_day] and is_blank(tab)
  tab.visit("/#{first_plan}")
  expect messages(tab).is_empty() and is_blank(tab)
  expect headline(tab) == "Start by Wednesday, June 16"
}
