import test_tabs { css, open_tab }
import ./helpers {
  enter, headline, level, missed_strips, open_at, open_example, open_with_cutting, step_name,
}

with test_tabs

test "each gauge shows its strip on the day that the line reaches it" {
  tab = open_tab("/")
  expect tab.texts(css(".gauge .left")).join(" ")
    == "5.44 5.32 5.20 5.08 4.96 4.84 4.72 4.60 4.48 4.36 4.24 4.12 4.00 3.88 3.76 3.64"
  expect tab.texts(css(".gauge .day"))[..3] == ["Wed 10", "Wed 10", "Thu 11"]
  expect level(tab, "#gauge-1 .water") == 68.0 and level(tab, "#gauge-1 .refill") == 100.0
  expect level(tab, "#gauge-16 .water") == 45.5 and level(tab, "#gauge-16 .refill") == 78.5
  expect level(tab, ".levels .stress-line") == 45.0
  expect tab.texts(css(".levels span")) == ["Full 8.00 in", "Stress 3.60 in"]
  expect tab.count(css(".gauge.short")) == 0
  expect tab.texts(css(".readout p")) == [
    "The line reaches strip 16 on Wed, Mar 17, 6 pm and finds it 0.04 in above the stress line.",
    "7.60 in at the check + 0.00 in irrigation − 3.96 in crop use − 0.00 in drainage = 3.64 in",
  ]
}

test "another strip and another round can be read" {
  tab = open_tab("/")
  tab.click(css("#gauge-2"))
  tab.press("left")
  expect tab.is_focused(css("#gauge-1"))
  tab.click("Later round")
  expect tab.texts(css(".readout p")) == [
    "The line reaches strip 1 on Thu, Mar 18, 6 am and finds it 2.48 in above the stress line.",
    "7.60 in at the check + 2.64 in irrigation − 4.08 in crop use − 0.08 in drainage = 6.08 in",
  ]
  tab.hover(css(".readout .chip", text: "6.08 in"))
  expect tab.texts(css(".readout [data-glow=source]"))
    == ["7.60 in", "2.64 in", "4.08 in", "0.08 in"]
}

test "each figure under the gauges lights up the inputs that it came from" {
  tab = open_tab("/")
  tab.click("Later round")
  tab.hover(css(".readout .chip", text: "2.64 in"))
  expect tab.texts(css(".entry[data-glow$=source] label"))
    == ["Sprinkler rate", "Reaches the soil", "Hours between moves", "Water off for a move"]
  tab.hover(css(".readout .chip", text: "5.88 in"))
  expect tab.texts(css(".entry[data-glow=source] label")) == ["Checked on", "Daily crop use"]
  expect tab.texts(css(".readout [data-glow=source]")) == ["Thu, Mar 25, 6 pm"]
  tab.hover(css(".readout .chip", text: "Thu, Mar 25, 6 pm"))
  expect tab.texts(css(".entry[data-glow=source] label")) == ["Hours between moves", "Strips"]
  expect tab.texts(css(".verdict [data-glow=source]")) == ["Wednesday, March 10"]
  tab.hover(css(".readout .chip", text: "0.00 in"))
  expect tab.texts(css(".readout [data-glow=source]")) == ["7.60 in", "2.64 in", "5.88 in"]
  expect tab.texts(css("#step-1 [data-glow=source]")) == ["8.00 in"]
}

test "the last strip stays the chosen one when strips are added" {
  tab = open_tab("/")
  tab.click(css("#gauge-16"))
  enter(tab, "Strips", "20")
  expect tab.texts(css(".readout b")) == ["strip 20"]
}

test "a chosen strip that's taken away gives way to the last" {
  tab = open_tab("/")
  tab.click(css("#gauge-12"))
  enter(tab, "Strips", "4")
  expect tab.count(css(".gauge")) == 4 and tab.texts(css(".readout b")) == ["strip 4"]
}

test "when it's too late, the gauges show which strips go short even if she starts at once" {
  tab = open_at("2027-03-01T05:00:00")
  enter(tab, "Soil moisture", "60")
  expect tab.texts(css(".gauge.short .strip-number")) == ["12", "13", "14", "15", "16"]
  expect tab.count(css(".hay.stressed")) == 5
  expect tab.name_of(css("#gauge-11")) == "Strip 11, Sat, Mar 6, right on the stress line"
  expect level(tab, "#gauge-16 .water") == 37.5 and level(tab, "#gauge-16 .deficit") == 45.0
  expect tab.texts(css(".readout .short")) == ["0.60 in below the stress line."]
  tab.click(css("#gauge-11"))
  expect tab.count(css(".readout .short")) == 0
}

test "two days after the soil check, starting at once means today" {
  tab = open_at("2027-03-01T05:00:00")
  enter(tab, "Checked on", "2027-02-27")
  enter(tab, "Soil moisture", "60")
  expect tab.texts(css("#gauge-1 .day")) == ["Mon 1"] and tab.count(css(".gauge.short")) == 9
  expect tab.has_text(
    css(".reason"),
    "2 days 12 h before the first morning that it could (Sat, Feb 27).",
  )
}

test "the gauges' heading names the start just when it's the first that she still has" {
  set_time_limit(120s)
  (hour, next_morning) = each(("05", "Mon, Mar 1"), ("09", "Tue, Mar 2"))
  tab = open_at("2027-03-01T{hour}:00:00")
  enter(tab, "Soil moisture", "40")
  is_resting = each(false, true)
  if is_resting { tab.click("I take Sundays off") }
  for (checked_on, soonest) in [
    ("2000-01-01", next_morning),
    ("2027-02-28", next_morning),
    ("2027-03-01", next_morning),
    ("2027-03-04", "Thu, Mar 4"),
    ("2027-03-07", if is_resting { "Mon, Mar 8" } else { "Sun, Mar 7" }),
  ] {
    enter(tab, "Checked on", checked_on)
    for key in ["home", "right", "end"] {
      tab.press_in("Try another start", key)
      is_soonest = tab.name_of(css("#gauge-1")).starts_with("Strip 1, {soonest},")
      ending = if is_soonest { ", if you start on {soonest}" } else { "" }
      expect tab.texts(css(".field header h2"))
        == ["Each strip, on the day the line reaches it{ending}"]
    }
  }
}

test "with no date, the line's arrival lights up the day of the soil check" {
  tab = open_at("2027-03-01T05:00:00")
  enter(tab, "Soil moisture", "60")
  tab.hover(css(".readout .chip", text: "Mon, Mar 8, 6 pm"))
  expect tab.texts(css(".entry[data-glow$=source] label"))
    == ["Checked on", "Hours between moves", "Strips"]
}

test "the crop use of a strip that has run dry lights up the water that it had" {
  tab = open_tab("/")
  enter(tab, "Soil moisture", "10")
  tab.hover(css(".account span:nth-child(3) .chip"))
  expect tab.texts(css("#step-3 [data-glow=source]")) == ["8.00 in", "0.80 in"]
}

test "the rounds end with the last that has a set, and then comes the cutting" {
  tab = open_with_cutting("07-05")
  tab.click("Later round")
  expect missed_strips(tab).is_empty()
  expect tab.texts(css(".readout p:first-child .chip")) == ["Wed, Jun 30, 6 pm"]
  tab.click("Later round")
  expect step_name(tab) == "At the cutting" and tab.is_disabled("Later round")
  tab.click(css("#gauge-1"))
  expect tab.texts(css(".readout p")) == [
    "You cut strip 1 on Mon, Jul 5, 6 am and find it 1.52 in above the stress line.",
    "7.60 in at the check + 5.28 in irrigation − 6.72 in crop use − 1.04 in drainage = 5.12 in",
  ]
  expect level(tab, "#gauge-1 .water") == 64.0 and level(tab, "#gauge-1 .refill") == 64.0
  tab.hover(css(".readout .chip", text: "5.28 in"))
  expect tab.texts(css("#step-11 .outcome [data-glow=source]")) == ["Thu, Jul 1, 6 am"]
}

test "a strip that the last round doesn't reach is shown as it will be at the cutting" {
  tab = open_with_cutting("07-05")
  enter(tab, "Soil moisture", "100")
  enter(tab, "Daily crop use", "0.34")
  for _ in 0..2 { tab.click("Later round") }
  expect step_name(tab) == "Round 3" and missed_strips(tab) == List.filled_by(10, at => at + 7)
  expect tab.texts(css(".missed .left")) == List.filled(10, "3.76")
  expect tab.name_of(css("#gauge-7"))
    == "Strip 7, No set, at the cutting, 0.16 in above the stress line"
}

test "a cutting 90 days on has ten rounds" {
  set_time_limit(120s)
  tab = open_with_cutting("09-05")
  expect headline(tab) == "Start by Wednesday, June 16"
  for _ in 0..9 { tab.click("Later round") }
  expect step_name(tab) == "Round 10" and missed_strips(tab) == [11, 12, 13, 14, 15, 16]
  enter(tab, "Next cutting", "2027-07-05")
  expect step_name(tab) == "At the cutting"
  tab.click("Earlier round")
  expect step_name(tab) == "Round 2"
}

test "if no water is needed, the cutting is the only step, even after a trial" {
  tab = open_example()
  tab.type("Try another start", "-9")
  enter(tab, "Next cutting", "2027-06-23")
  expect step_name(tab) == "At the cutting" and tab.count(css(".what-if, .planned")) == 0
  expect tab.is_disabled("Earlier round") and tab.is_disabled("Later round")
  expect tab.texts(css(".field header h2")) == ["Each strip, on the day you cut"]
  expect tab.texts(css(".gauge .left")) == List.filled(16, "3.76")
  expect tab.texts(css(".readout .account"))
    == ["7.60 in at the check + 0.00 in irrigation − 3.84 in crop use − 0.00 in drainage = 3.76 in"]
  enter(tab, "Daily crop use", "0.25")
  expect tab.texts(css(".gauge:not(.short) .left")) == List.filled(16, "3.60")
  expect tab.name_of(css("#gauge-1")) == "Strip 1, at the cutting, right on the stress line"
}

test "clearing the cutting brings back the working and the rounds" {
  tab = open_example()
  before = tab.texts(css("main > section"))
  enter(tab, "Next cutting", "2027-06-25")
  tab.click("Later round")
  expect step_name(tab) == "At the cutting"
  tab.click("Clear the cutting")
  expect headline(tab) == "Start by Wednesday, June 16"
    and tab.texts(css("main > section")) == before
}
