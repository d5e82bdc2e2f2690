import test_tabs { BrowserTab, css, open_tab, role, wait }
import ./helpers { enter, headline, left_out, messages, open_at, open_example, open_with_cutting }

with test_tabs

test "each input moves the date as it does by hand" {
  set_time_limit(120s)
  (label, text, day) = each(
    ("Water storage", "1.5", "Saturday, March 6"),
    ("Soil moisture", "100", "Thursday, March 11"),
    ("Checked on", "2027-06-28", "Wednesday, July 7"),
    ("Root depth", "5", "Sunday, March 14"),
    ("Daily crop use", "0.32", "Saturday, March 6"),
    ("Usable before stress", "50", "Monday, March 8"),
    ("Hours between moves", "24", "Tuesday, March 2"),
    ("Strips", "10", "Saturday, March 13"),
  )
  tab = open_tab("/")
  enter(tab, label, text)
  expect headline(tab) == "Start by {day}"
  tab.reload()
  expect headline(tab) == "Start by {day}"
}

test "a line that can't keep up says so, and points to the step that fails" {
  (label, text, loss) = each(("Sprinkler rate", "0.2", "0.27"), ("Reaches the soil", "50", "0.16"))
  tab = open_tab("/")
  enter(tab, label, text)
  expect tab.texts(css(".verdict")) == ["The line can't keep up whenever you start"]
  expect tab.has_text(css(".reason"), "every strip loses {loss} in a round.")
  expect tab.attribute("See step 13.", "href") == "#step-13"
  expect tab.count(css(".fails")) == 1 and tab.is_visible(css("#step-13.fails"))
}

test "with three steps that fail, the page marks them all and points to the first" {
  tab = open_tab("/")
  enter(tab, "Sprinkler rate", "0.2")
  enter(tab, "Root depth", "1")
  tab.click(role(:switch, "Sundays off"))
  expect tab.texts(css(".fails .step-number")) == ["9", "13", "16"]
  expect tab.has_text(
    css(".reason"),
    "set out 4 days 8 h before the first morning that it could (Mon, Mar 1).",
  )
  expect tab.attribute("See step 9.", "href") == "#step-9"
  tab.click("Millimeters")
  expect tab.has_text(css("#step-13.fails"), "every strip loses 15.0 mm a round.")
  expect tab.has_text(css("#step-16.fails"), "runs 33.0 mm short")
}

test "a slider sets its input, in the units that are showing" {
  tab = open_tab("/")
  tab.type("Root depth slider", "30")
  expect tab.value("Root depth") == "3.00" and headline(tab) == "Start by Saturday, March 6"
  tab.click("Millimeters")
  tab.type("Root depth slider", "30")
  expect tab.value("Root depth") == "1.50"
}

test "switching units never changes the date, even with not a drop to spare" {
  tab = open_tab("/")

  // This gives exactly five days to wait, and 0.91 m would give four.
  enter(tab, "Root depth", "3")
  before = tab.screen()
  tab.click("Millimeters")
  expect tab.value("Root depth") == "0.91" and headline(tab) == "Start by Saturday, March 6"
  enter(tab, "Root depth", "0.910")
  expect headline(tab) == "Start by Saturday, March 6"
  tab.click("Inches")
  expect tab.screen() == before
}

test "a figure that's still being typed keeps the units that it was typed in" {
  tab = open_tab("/")
  tab.type("Root depth", "3")
  tab.click("Millimeters")
  expect tab.value("Root depth") == "0.91"
}

test "a bad entry is refused, with the range to use" {
  tab = open_tab("/")
  enter(tab, "Root depth", each("48", "deep", ""))
  expect messages(tab) == ["Enter a number from 0.50 to 10.00 ft."]
  expect tab.value("Root depth") == "4.00" and headline(tab) == "Start by Wednesday, March 10"
  tab.type("Root depth slider", "30")
  expect tab.count(role(:alert)) == 0
}

test "a date that's blank or out of range goes back to the last good one" {
  tab = open_tab("/")
  tab.type("Checked on", each("", "0020-03-01"))
  tab.focus("Strips")
  expect tab.value("Checked on") == "2027-03-01"
}

test "her own field keeps its date as the days pass" {
  tab = open_at("2027-03-01T05:00:00")
  enter(tab, "Hours between moves", "24")
  for words in [
    "at 6 am tomorrow",
    "at 6 am today",
    "That was yesterday.",
    "That was 2 days ago.",
  ] {
    expect tab.texts(css(".verdict")) == ["Start by Tuesday, March 2 {words}"]
    expect tab.is_visible(css(".when.danger")) == (words != "at 6 am tomorrow")
    wait(24h)
  }

  expect tab.has_text(css(".reason"), "check the soil again")
}

test "going back to the example can be undone" {
  tab = open_tab("/")
  expect tab.is_disabled("Back to the example")
  enter(tab, "Strips", "10")
  tab.click("Back to the example")
  expect tab.value("Strips") == "16"
  tab.click("Undo")
  expect tab.value("Strips") == "10"
}

test "two tabs don't lose each other's changes" {
  (first, second) = (open_tab("/"), open_tab("/"))
  second.type("Root depth", "3")
  enter(first, "Strips", "10")
  second.press("enter")
  expect headline(first) == "Start by Tuesday, March 9" and headline(second) == headline(first)
}

test "saved figures that are out of range give way to the example" {
  tab = open_tab("/")
  enter(tab, "Strips", "10")
  saved = tab.stored(:local, "settings") else ""
  expect saved.contains(`"strips":10`)
  tab.store(:local, "settings", saved.replace(`"strips":10`, `"strips":0`))
  tab.reload()
  expect tab.value("Strips") == "16"
}

test "an input's label explains it" {
  tab = open_tab("/")
  tab.hover(css("label", text: "Root depth"))
  wait(1s)
  expect tab.texts(role(:tooltip)) == ["How deep the roots draw most of their water."]
}

test "the page says why, when a long round calls for an earlier start" {
  tab = open_tab("/")
  enter(tab, "Checked on", "2027-03-04")
  enter(tab, "Sprinkler rate", "0.28")
  enter(tab, "Reaches the soil", "73")
  tab.click("Sundays off")

  // From Friday, the last strip has 0.04 in to spare, gains 2.25 in, and then needs 2.40 in.
  expect tab.texts(css("#step-10 .outcome")) == ["= Fri, Mar 12"]
  expect headline(tab) == "Start by Thursday, March 11"
  expect tab.has_text(css(".reason"), "7 days 12 h to get there, not counting Sundays.")
  expect tab.has_text(css(".reason"), "to last through a long round later")
  expect tab.has_text(css("#step-18"), "a long round would leave a strip short")
}

test "Undo doesn't lose figures that were entered since, here or in another tab" {
  (tab, other) = (open_tab("/"), open_tab("/"))
  enter(tab, "Strips", "10")
  tab.click("Back to the example")
  enter(if each(true, false) { tab } else { other }, "Root depth", "3")
  tab.click("Undo")
  expect (tab.value("Strips"), tab.value("Root depth")) == ("10", "4.00")
  expect tab.is_visible("That replaced the figures you had.")
  tab.click("Undo")
  expect (other.value("Strips"), other.value("Root depth")) == ("16", "3.00")
}

test "clearing twice leaves a way back to the first figures" {
  tab = open_tab("/")
  for strips in ["10", "12"] {
    enter(tab, "Strips", strips)
    tab.click("Back to the example")
  }

  expect tab.count(role(:button, "Undo")) == 2
}

test "a figure that shows as its limit isn't changed by a push past it" {
  tab = open_tab("/")
  tab.click("Millimeters")
  enter(tab, "Daily crop use", "15.2")
  before = tab.screen()
  tab.press_in(css(each(".entry:has(#entry-daily_use) > input", "#step-5 .handle")), "right")
  expect tab.screen() == before
}

test "the keyboard can get the date's explanation" {
  tab = open_tab("/")
  tab.press_in("Soil moisture slider", "tab")
  wait(1s)
  expect tab.texts(role(:tooltip)) == ["The morning when you checked the soil."]
}

test "every input gives the keyboard the explanation that it gives the mouse" {
  set_time_limit(120s)
  tab = open_tab("/")
  tab.focus("Millimeters")
  for input in Input.all {
    tab.press("tab")
    wait(1s)
    expect tab.texts(role(:tooltip)) == [hint(input)]
    tab.focus("{input.label} slider")
  }

  for input in Input.all {
    tab.press("escape")
    tab.hover(css("[for=entry-{input.name}]"))
    wait(1s)
    expect tab.texts(role(:tooltip)) == [hint(input)]
  }
}

test "a figure with too many places is refused, with the figures on either side" {
  set_time_limit(120s)
  (units, label, text, choices) = each(
    ("Inches", "Daily crop use", "0.244", "0.24 or 0.25"),
    ("Inches", "Sprinkler rate", "0.235", "0.23 or 0.24"),
    ("Inches", "Hours between moves", "12.4", "12 or 13"),
    ("Millimeters", "Sprinkler rate", "5.97", "5.9 or 6.0"),
  )
  tab = open_at("2027-06-07T23:00:00")
  tab.click(units)
  before = tab.value(label)
  enter(tab, label, text)
  expect messages(tab) == ["Too many decimal places. Enter {choices}."]
  expect tab.value(label) == before and tab.is_disabled("Back to the example")
}

test "a figure that its box can show is taken, whatever zeros follow it" {
  set_time_limit(120s)
  (label, text, shown, day) = each(
    ("Daily crop use", "0.250", "0.25", "Tuesday, June 15"),
    ("Daily crop use", "0,25", "0.25", "Tuesday, June 15"),
    ("Daily crop use", "0.29", "0.29", "Sunday, June 13"),
    ("Root depth", "4.35", "4.35", "Thursday, June 17"),
  )
  tab = open_at("2027-06-07T23:00:00")
  enter(tab, label, text)
  expect tab.value(label) == shown and headline(tab) == "Start by {day}"
  expect tab.count(role(:alert)) == 0
}

test "a figure that's only just out of range is refused, with the range to use" {
  tab = open_at("2027-06-07T23:00:00")
  enter(tab, "Daily crop use", each("0.604", "0.016"))
  expect messages(tab) == ["Enter a number from 0.02 to 0.60 in/day."]
  expect tab.is_disabled("Back to the example")
}

test "a refusal goes once she enters either figure that it names" {
  (text, day) = each(("0.24", "Wednesday, June 16"), ("0.25", "Tuesday, June 15"))
  tab = open_at("2027-06-07T23:00:00")
  enter(tab, "Daily crop use", "0.244")
  expect tab.count(role(:alert)) == 1
  enter(tab, "Daily crop use", text)
  expect tab.count(role(:alert)) == 0 and headline(tab) == "Start by {day}"
  expect tab.is_disabled("Back to the example") == (text == "0.24")
}

fn cutting(tab: BrowserTab) -> (Text, Text) {
  (tab.value("Next cutting"), tab.value("Dry days before it"))
}

test "the cutting and its dry days can be slid, saved, reset and cleared" {
  set_time_limit(120s)
  tab = open_example()
  expect cutting(tab) == ("", "4")
  for (key, slid) in [("end", ("2027-09-05", "14")), ("home", ("2027-06-08", "0"))] {
    for label in ["Next cutting", "Dry days before it"] { tab.press_in("{label} slider", key) }
    tab.reload()
    expect cutting(tab) == slid
  }

  tab.click("Back to the example")
  expect cutting(tab) == ("", "4")
  tab.click("Undo")
  expect cutting(tab) == ("2027-06-08", "0")
  if each(true, false) { tab.click("Clear the cutting") } else { enter(tab, "Next cutting", "") }
  expect cutting(tab) == ("", "0") and tab.is_focused("Next cutting")
  tab.reload()
  expect cutting(tab) == ("", "0")
}

test "15 dry days are refused" {
  tab = open_with_cutting("06-25")
  enter(tab, "Dry days before it", "15")
  expect messages(tab) == ["Enter a number from 0 to 14."]
  expect cutting(tab) == ("2027-06-25", "4")
}

test "a cutting that doesn't count stays in its box, and changes no answer" {
  set_time_limit(120s)
  tab = open_example()
  enter(tab, "Dry days before it", "5")
  before = tab.texts(css("main"))
  for day in ["2027-09-06", "2027-06-07", "1999-12-31", "1000-01-01", "9999-12-31"] {
    enter(tab, "Next cutting", day)
    tab.reload()
    expect tab.value("Next cutting") == day and messages(tab) == [left_out]
    expect tab.texts(css("main")) == before
  }

  for day in ["2027-06-08", "2027-09-05"] {
    enter(tab, "Next cutting", day)
    expect tab.count(role(:alert)) == 0
  }
}

test "a cutting with half a year is refused, and she's told so" {
  tab = open_with_cutting("06-25")
  tab.type("Next cutting", "0027-07-05")
  tab.focus("Strips")
  expect messages(tab) == ["Enter the year in full."]
  expect cutting(tab) == ("2027-06-25", "4") and headline(tab) == "Start by Sunday, June 13"
}

test "a cutting can be typed a key at a time, into an empty box or over another" {
  tab = if each(true, false) { open_with_cutting("06-25") } else { open_example() }

  // This moves the test to Chromium, whose date box is empty or in the year 2 along the way.
  _ = tab.bounding_box("Next cutting")
  tab.press_in("Usable before stress slider", "tab")
  for key in "07052027".chars { tab.press("{key}") }
  tab.reload()
  expect cutting(tab) == ("2027-07-05", "4")
}

test "a field that was saved before there were cuttings opens with none" {
  tab = open_tab("/")
  saved = `{"own_field":{"storage":1000,"fullness":95,"checked_on":20881,"root_depth":1219200,`
    + `"daily_use":6096,"allowance":55,"rate":8128,"efficiency":75,"set_hours":12,`
    + `"move_minutes":60,"strips":10,"sundays_off":false},"units":"us"}`
  tab.store(:local, "settings", saved)
  tab.reload()
  expect cutting(tab) == ("", "4") and headline(tab) == "Start by Saturday, March 13"
}
