import test_tabs { BrowserTab, css, open_tab, role, wait }
import ./helpers { enter, headline, messages, open_at, open_example, open_with_cutting }

with test_tabs

test "each input moves the date as it does by hand" {
  set_time_limit(120s)
  (label, text, day) = each(
    ("Water storage", "1.5", "Saturday, March 6"),
    ("Soil moisture", "100", "Thursday, March 11"),
    ("Checked on", "2027-06-28", "Wednesday, July 7"),
    ("Root depth", "5", "Sunday, March 14"),
    ("Daily crop use", "0.32", "Saturday, March 6"),
    ("Usable before stress", "50", "Monday, March 8"),
    ("Hours between moves", "24", "Tuesday, March 2"),
    ("Strips", "10", "Saturday, March 13"),
  )
  tab = open_tab("/")
  enter(tab, label, text)
  expect headline(tab) == "Start by {day}"
  tab.reload()
  expect headline(tab) == "Start by {day}"
}

test "switching units never changes the date, even with not a drop to spare" {
  tab = open_tab("/")

  // This gives exactly five days to wait, and 0.91 m would give four.
  enter(tab, "Root depth", "3")
  before = tab.screen()
  tab.click("Millimeters")
  expect tab.value("Root depth") == "0.91" and headline(tab) == "Start by Saturday, March 6"
  enter(tab, "Root depth", "0.910")
  expect headline(tab) == "Start by Saturday, March 6"
  tab.click("Inches")
  expect tab.screen() == before
}

test "a figure that's still being typed keeps the units that it was typed in" {
  tab = open_tab("/")
  tab.type("Root depth", "3")
  tab.click("Millimeters")
  expect tab.value("Root depth") == "0.91"
}

test "a bad entry is refused, with the range to use" {
  tab = open_tab("/")
  enter(tab, "Root depth", each("48", "deep", ""))
  expect messages(tab) == ["Enter a number from 0.50 to 10.00 ft."]
  expect tab.value("Root depth") == "4.00" and headline(tab) == "Start by Wednesday, March 10"
  tab.type("Root depth slider", "30")
  expect tab.count(role(:alert)) == 0
}

test "an input's label explains it" {
  tab = open_tab("/")
  tab.hover(css("label", text: "Root depth"))
  wait(1s)
  expect tab.texts(role(:tooltip)) == ["How deep the roots draw most of their water."]
}

test "the keyboard can get the date's explanation" {
  tab = open_tab("/")
  tab.press_in("Soil moisture slider", "tab")
  wait(1s)
  expect tab.texts(role(:tooltip)) == ["The morning when you checked the soil."]
}

test "every input gives the keyboard the explanation that it gives the mouse" {
  set_time_limit(120s)
  tab = open_tab("/")
  tab.focus("Millimeters")
  for input in Input.all {
    tab.press("tab")
    wait(1s)
    expect tab.texts(role(:tooltip)) == [hint(input)]
    tab.focus("{input.label} slider")
  }

  for input in Input.all {
    tab.press("escape")
    tab.hover(css("[for=entry-{input.name}]"))
    wait(1s)
    expect tab.texts(role(:tooltip)) == [hint(input)]
  }
}

test "a figure with too many places is refused, with the figures on either side" {
  set_time_limit(120s)
  (units, label, text, choices) = each(
    ("Inches", "Daily crop use", "0.244", "0.24 or 0.25"),
    ("Inches", "Sprinkler rate", "0.235", "0.23 or 0.24"),
    ("Inches", "Hours between moves", "12.4", "12 or 13"),
    ("Millimeters", "Sprinkler rate", "5.97", "5.9 or 6.0"),
  )
  tab = open_at("2027-06-07T23:00:00")
  tab.click(units)
  before = tab.value(label)
  enter(tab, label, text)
  expect messages(tab) == ["Too many decimal places. Enter {choices}."]
  expect tab.value(label) == before and tab.is_disabled("Back to the example")
}

test "a figure that its box can show is taken, whatever zeros follow it" {
  set_time_limit(120s)
  (label, text, shown, day) = each(
    ("Daily crop use", "0.250", "0.25", "Tuesday, June 15"),
    ("Daily crop use", "0,25", "0.25", "Tuesday, June 15"),
    ("Daily crop use", "0.29", "0.29", "Sunday, June 13"),
    ("Root depth", "4.35", "4.35", "Thursday, June 17"),
  )
  tab = open_at("2027-06-07T23:00:00")
  enter(tab, label, text)
  expect tab.value(label) == shown and headline(tab) == "Start by {day}"
  expect tab.count(role(:alert)) == 0
}

test "a figure that's only just out of range is refused, with the range to use" {
  tab = open_at("2027-06-07T23:00:00")
  enter(tab, "Daily crop use", each("0.604", "0.016"))
  expect messages(tab) == ["Enter a number from 0.02 to 0.60 in/day."]
  expect tab.is_disabled("Back to the example")
}

test "a refusal goes once she enters either figure that it names" {
  (text, day) = each(("0.24", "Wednesday, June 16"), ("0.25", "Tuesday, June 15"))
  tab = open_at("2027-06-07T23:00:00")
  enter(tab, "Daily crop use", "0.244")
  expect tab.count(role(:alert)) == 1
  enter(tab, "Daily crop use", text)
  expect tab.count(role(:alert)) == 0 and headline(tab) == "Start by {day}"
  expect tab.is_disabled("Back to the example") == (text == "0.24")
}

fn cutting(tab: BrowserTab) -> (Text, Text) {
  (tab.value("Next cutting"), tab.value("Dry days before it"))
}

test "the cutting and its dry days can be slid, saved, reset and cleared" {
  set_time_limit(120s)
  tab = open_example()
  expect cutting(tab) == ("", "4")
  for (key, slid) in [("end", ("2027-09-05", "14")), ("home", ("2027-06-08", "0"))] {
    for label in ["Next cutting", "Dry days before it"] { tab.press_in("{label} slider", key) }
    tab.reload()
    expect cutting(tab) == slid
  }

  tab.click("Back to the example")
  expect cutting(tab) == ("", "4")
  tab.click("Undo")
  expect cutting(tab) == ("2027-06-08", "0")
  if each(true, false) { tab.click("Clear the cutting") } else { enter(tab, "Next cutting", "") }
  expect cutting(tab) == ("", "0") and tab.is_focused("Next cutting")
  tab.reload()
  expect cutting(tab) == ("", "0")
}

test "15 dry days are refused" {
  tab = open_with_cutting("06-25")
  enter(tab, "Dry days before it", "15")
  expect messages(tab) == ["Enter a number from 0 to 14."]
  expect cutting(tab) == ("2027-06-25", "4")
}
