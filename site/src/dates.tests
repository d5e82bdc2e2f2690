import test_tabs { BrowserTab, css, open_tab, role, wait }
import time
import ./calendar
import ./helpers { enter, headline, left_out, messages, open_at, open_example, open_with_cutting }
import ./link { first_plan }

with test_tabs

const checked_on = "Checked on"
const cutting = "Next cutting"
const no_such_day = "That date is unfinished, or there's no such day."
const short_year = "Enter the year in full."
const checked_range = "Enter a year from 2000 to 2099."

// Types a key at a time, from the month on.
fn type_date(tab: BrowserTab, label: Str, keys: Str) {
  // This moves the test to Chromium, whose box holds other dates along the way.
  _ = tab.bounding_box(label)
  if tab.is_focused(label) {
    for _ in 0..2 { tab.press("left") }
  } else {
    tab.focus(label)
  }

  for key in keys.chars { tab.press("{key}") }
}

fn click_away(tab: BrowserTab) { tab.click(css("h1")) }

test "a date that's blank or out of range goes back to the last good one" {
  tab = open_tab("/")
  tab.type(checked_on, each("", "0020-03-01"))
  tab.focus("Strips")
  expect tab.value(checked_on) == "2027-03-01"
}

test "a mistyped soil check is refused, and leaves the example" {
  set_time_limit(120s)
  (keys, reason) = each(("06/31/2027", no_such_day), ("01/01/1999", checked_range))
  tab = open_example()
  type_date(tab, checked_on, keys)
  if each(false, true) {
    tab.press("enter")
    expect messages(tab) == [reason] and tab.value(checked_on) == "2027-06-07"
  }

  click_away(tab)
  expect messages(tab) == [reason]
  for _ in 0..2 {
    expect tab.value(checked_on) == "2027-06-07" and headline(tab) == "Start by Wednesday, June 16"
    expect tab.is_disabled("Back to the example")
    tab.reload()
  }
}

test "a soil check needs its year in full, and a good one ends the refusal" {
  set_time_limit(120s)
  tab = open_example()
  enter(tab, checked_on, "2026-08-20")
  click_away(tab)
  type_date(tab, checked_on, "06/07/27")
  click_away(tab)
  expect messages(tab) == [short_year] and tab.value(checked_on) == "2026-08-20"
  type_date(tab, checked_on, "06/12/2027")
  expect messages(tab).is_empty() and headline(tab) == "Start by Monday, June 21"
  click_away(tab)
  expect messages(tab).is_empty() and headline(tab) == "Start by Monday, June 21"
}

test "a cutting can be typed a key at a time, into an empty box or over another" {
  tab = if each(true, false) { open_with_cutting("06-25") } else { open_example() }

  // This moves the test to Chromium, whose date box is empty or in the year 2 along the way.
  _ = tab.bounding_box(cutting)
  tab.press_in("Usable before stress slider", "tab")
  for key in "07052027".chars { tab.press("{key}") }
  tab.reload()
  expect tab.value(cutting) == "2027-07-05" and tab.value("Dry days before it") == "4"
}

test "a cutting with half a year is refused, and she's told so" {
  tab = open_with_cutting("06-25")
  tab.type(cutting, "0027-07-05")
  tab.focus("Strips")
  expect messages(tab) == [short_year]
  expect tab.value(cutting) == "2027-06-25" and tab.value("Dry days before it") == "4"
  expect headline(tab) == "Start by Sunday, June 13"
}

test "a mistyped cutting leaves the one that she had, and only emptying the box clears it" {
  set_time_limit(120s)
  tab = open_with_cutting("06-25")
  click_away(tab)
  for (keys, reason) in [("06/31", no_such_day), ("07/05/27", short_year)] {
    type_date(tab, cutting, keys)
    click_away(tab)
    expect messages(tab) == [reason] and tab.value(cutting) == "2027-06-25"
    expect headline(tab) == "Start by Sunday, June 13"
  }

  type_date(tab, cutting, "07/05/2027")
  click_away(tab)
  expect messages(tab).is_empty() and headline(tab) == "Start by Tuesday, June 15"
  tab.focus(cutting)
  for key in ["backspace", "right", "backspace", "right", "backspace"] { tab.press(key) }
  for _ in 0..2 {
    expect messages(tab).is_empty() and headline(tab) == "Start by Wednesday, June 16"
    click_away(tab)
  }
}

// A half-typed box has no value either, but it's invalid.
fn is_blank(tab: BrowserTab) -> Bool {
  tab.value(cutting) == "" and tab.count(css("#entry-cutting:invalid")) == 0
}

test "a mistyped first cutting leaves the box empty, and a link ends the refusal" {
  set_time_limit(120s)
  tab = open_example()
  type_date(tab, cutting, each("06/31/2027", "07/05", "0"))
  click_away(tab)
  expect messages(tab) == [no_such_day] and is_blank(tab)
  tab.visit("/#{first_plan}")
  expect messages(tab).is_empty() and is_blank(tab)
  expect headline(tab) == "Start by Wednesday, June 16"
}

test "a refusal goes when she types there again, or when her figures are set for her" {
  set_time_limit(120s)
  tab = open_with_cutting("06-25")
  for button in ["Back to the example", "Undo", "Clear the cutting"] {
    type_date(tab, cutting, "0631")
    tab.press("enter")
    tab.press_in("Next cutting slider", "left")
    expect messages(tab).has(no_such_day)
    tab.click(button)
    expect messages(tab).is_empty()
  }

  type_date(tab, cutting, "07")
  click_away(tab)
  expect messages(tab) == [no_such_day]
  type_date(tab, cutting, "0")
  expect messages(tab).is_empty()
}

test "a link replaces a date that she's in the middle of typing" {
  set_time_limit(120s)
  tab = open_with_cutting("06-25")
  type_date(tab, cutting, "0631")
  tab.visit("/#{first_plan}")
  click_away(tab)
  expect messages(tab).is_empty() and is_blank(tab)
  expect headline(tab) == "Start by Wednesday, June 16"
}

test "a date that was passed on the way to a bad one doesn't outlast a reload" {
  set_time_limit(120s)
  tab = open_example()
  type_date(tab, checked_on, "0631")
  tab.reload()
  expect tab.value(checked_on) == "2027-06-07" and tab.is_disabled("Back to the example")
}

test "a refusal keeps a date that she picked before typing, and another tab's change" {
  set_time_limit(120s)
  (tab, other) = (open_tab("/"), open_tab("/"))
  _ = tab.bounding_box(checked_on)
  tab.focus(checked_on)
  for key in ["space", "right", "right", "enter"] { tab.press(key) }
  expect headline(tab) == "Start by Friday, March 12"
  type_date(tab, checked_on, "0431")
  enter(other, "Strips", "10")
  click_away(tab)
  expect messages(tab) == [no_such_day]
  expect tab.value(checked_on) == "2027-03-03" and tab.value("Strips") == "10"
}

test "a slip can be mended before she leaves the box" {
  set_time_limit(120s)
  tab = open_example()
  type_date(tab, checked_on, "13")
  for key in ["left", "6", "1", "up", "tab"] { tab.press(key) }
  click_away(tab)
  expect messages(tab).is_empty() and tab.value(checked_on) == "2027-06-02"
}

test "one part of a date can be retyped, and is followed at once or refused" {
  set_time_limit(120s)
  tab = open_example()
  type_date(tab, checked_on, "6/9/2027")
  click_away(tab)
  expect headline(tab) == "Start by Friday, June 18"
  for (day, refusal) in [("12", ""), ("32", no_such_day)] {
    tab.focus(checked_on)
    tab.press("tab")
    for key in day.chars { tab.press("{key}") }
    expect headline(tab) == "Start by Monday, June 21"
    click_away(tab)
    expect messages(tab).join(" ") == refusal and tab.value(checked_on) == "2027-06-12"
  }
}

test "a day of 1 to 3 needs its zero, and a slip gets through if the date has its digits" {
  set_time_limit(120s)
  (over, keys, refusal, left) = each(
    ("2027-06-07", "7/2/2027", short_year, "2027-06-07"),
    ("2027-06-13", "13", "", "2027-12-13"),
    ("2027-06-07", "06/0", "", "2027-06-01"),
  )
  tab = open_example()
  enter(tab, checked_on, over)
  click_away(tab)
  type_date(tab, checked_on, keys)
  click_away(tab)
  expect messages(tab).join(" ") == refusal and tab.value(checked_on) == left
}

test "switching units ends a number's refusal, and not a date's" {
  set_time_limit(120s)
  tab = open_example()
  enter(tab, "Daily crop use", "0.244")
  type_date(tab, checked_on, "06/31")
  tab.press("enter")
  expect messages(tab) == [no_such_day, "Too many decimal places. Enter 0.24 or 0.25."]
  tab.click("Millimeters")
  expect messages(tab) == [no_such_day] and tab.is_disabled("Back to the example")
  expect headline(tab) == "Start by Wednesday, June 16"
}

test "clearing a cutting leaves the field her own, but erasing in an empty box leaves the example" {
  set_time_limit(120s)
  (had_cutting, checked, day) =
    each((true, "2027-06-07", "Wednesday, June 16"), (false, "2027-06-09", "Friday, June 18"))
  tab = if had_cutting { open_with_cutting("06-25") } else { open_example() }
  if had_cutting {
    tab.click("Clear the cutting")
  } else {
    type_date(tab, cutting, "")
    tab.press("backspace")
  }

  click_away(tab)
  expect messages(tab).is_empty() and tab.is_disabled("Back to the example") == not had_cutting
  tab.close()
  later = open_at("2027-06-09T05:00:00")
  expect later.value(checked_on) == checked and headline(later) == "Start by {day}"
}

test "a cutting that doesn't count stays in its box, and changes no answer" {
  set_time_limit(120s)
  tab = open_example()
  enter(tab, "Dry days before it", "5")
  before = tab.texts(css("main"))
  for day in ["2027-09-06", "2027-06-07", "1999-12-31", "1000-01-01", "9999-12-31"] {
    enter(tab, cutting, day)
    tab.reload()
    expect tab.value(cutting) == day and messages(tab) == [left_out]
    expect tab.texts(css("main")) == before
  }

  for day in ["2027-06-08", "2027-09-05"] {
    enter(tab, cutting, day)
    expect tab.count(role(:alert)) == 0
  }
}

fn with_digits(written: Str, row: Str) -> Typed { Typed { written, digits: Digits { row } } }

test "a date's digits may come in any language's order, with or without their zeros" {
  row = each("672027", "07062027", "20270607")
  expect read(:checked_on, with_digits("2027-06-07", row)) == field.june_monday
}

test "a refusal has its reason, and a wrong year comes before wrong digits" {
  expect read(:checked_on, with_digits("2027-12-12", "13122027")) fails Refusal.no_such_day
  expect read(:checked_on, with_digits("", "")) fails Refusal.no_such_day
  expect read(:checked_on, with_digits("0027-12-12", "131227")) fails Refusal.short_year
  expect read(:checked_on, with_digits("1999-12-12", "13121999")) fails Refusal.out_of_range
  expect read(:cutting, with_digits("20277-07-15", "071520277")) fails Refusal.out_of_range
}

// Each has one odd part, so that no other mistake hides it.
fn odd_dates() -> List<(Text, Text, Text)> {
  months: List<Text> = ["00", "01", "12", "13", "19", "25"]
  days: List<Text> = ["00", "01", "31", "32", "39", "45"]
  years: List<Text> = ["2", "27", "202", "0999", "1000", "1999", "2000", "2099", "2100", "20277"]
  months.map(month => (month, "15", "2027"))
    + days.map(day => ("07", day, "2027"))
    + years.map(year => ("07", "15", year))
    + [("02", "29", "2027"), ("02", "29", "2028"), ("09", "31", "2027"), ("12", "13", "2027")]
}

test "a typed date is taken just as it was typed, or else she's told why and nothing changes" {
  set_time_limit(5m)
  (label, first_year, last_year, has_cutting) =
    each((checked_on, 2000, 2099, false), (cutting, 1000, 9999, false), (cutting, 1000, 9999, true))
  tab = if has_cutting { open_with_cutting("06-25") } else { open_example() }
  for units in ["Millimeters", "Inches"] { tab.click(units) }
  (saved, shown) = (tab.stored(:local, "settings"), tab.value(label))
  for turn, (month, day, year) in odd_dates() {
    type_date(tab, label, "{month}{day}{year}")
    if turn % 2 == 0 { tab.press("enter") } else { click_away(tab) }
    (typed, refusals) = ("{year}-{month}-{day}", messages(tab).filter(it => it != left_out))
    if time.Date.parse(typed) is some(date) and first_year <= date.year <= last_year {
      expect tab.value(label) == typed and refusals.is_empty()
      expect (tab.stored(:local, "settings") else "").contains(":{calendar.from_date(date)},")
      tab.store(:local, "settings", saved)
    } else {
      expect (typed, tab.value(label), tab.stored(:local, "settings")) == (typed, shown, saved)
      expect refusals.size == 1 and tab.count(css("input:invalid")) == 0
    }

    tab.focus("Strips")
  }
}

type Exit = enter | click | tab | shift_tab | other_box | slider | blue_figure

test "however she leaves a bad date, she's told once, and a link ends that" {
  set_time_limit(5m)
  tab = open_example()
  for exit in Exit.all {
    type_date(tab, checked_on, "0631")
    match exit {
      :enter => tab.press("enter")
      :click => click_away(tab)
      :tab => for _ in 0..2 { tab.press("tab") }
      :shift_tab => for _ in 0..3 { tab.press("shift+tab") }
      :other_box => tab.focus("Strips")
      :slider => tab.tap("Soil moisture slider")
      :blue_figure => tab.click(css("#step-5 .handle"))
    }

    wait(1s)
    expect (exit, messages(tab)) == (exit, [no_such_day])
    tab.visit("/#{first_plan}")
    expect messages(tab).is_empty() and tab.value(checked_on) == "2027-06-07"
    wait(20s)
  }
}
