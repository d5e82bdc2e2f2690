import test_tabs { BrowserTab, css, open_blank_tab, open_tab, role, wait }
import time
import ./helpers { enter, headline, left_out, messages, open_at, open_example, open_with_cutting }
import ./link { altered, first_plan }

with test_tabs

fn verdict(tab: BrowserTab) -> Text { tab.texts(css(".verdict")).join("") }

fn offers(tab: BrowserTab) -> List<Text> { tab.texts(css(".remedies button")) }

fn warnings(tab: BrowserTab) -> List<Text> { tab.texts(css(".reason .danger")) }

fn expect_gauges_from(tab: BrowserTab, day: Str) {
  expect tab.texts(css(".field header h2"))
    == ["Each strip, on the day the line reaches it, if you start on {day}"]
  tab.click(css("#gauge-1"))
  expect tab.texts(css(".readout p:first-child .chip")) == ["{day}, 6 am"]
}

test "a line that can't keep up says so, and points to the step that fails" {
  (label, text, loss) = each(("Sprinkler rate", "0.2", "0.27"), ("Reaches the soil", "50", "0.16"))
  tab = open_tab("/")
  enter(tab, label, text)
  expect tab.texts(css(".verdict")) == ["The line can't keep up whenever you start"]
  expect tab.has_text(css(".reason"), "every strip loses {loss} in a round.")
  expect tab.attribute("See step 13.", "href") == "#step-13"
  expect tab.count(css(".fails")) == 1 and tab.is_visible(css("#step-13.fails"))
}

test "with three steps that fail, the page marks them all and points to the first" {
  tab = open_tab("/")
  enter(tab, "Sprinkler rate", "0.2")
  enter(tab, "Root depth", "1")
  tab.click(role(:switch, "Sundays off"))
  expect tab.texts(css(".fails .step-number")) == ["9", "13", "16"]
  expect tab.has_text(
    css(".reason"),
    "set out 4 days 8 h before the first morning that it could (Mon, Mar 1).",
  )
  expect tab.attribute("See step 9.", "href") == "#step-9"
  tab.click("Millimeters")
  expect tab.has_text(css("#step-13.fails"), "every strip loses 15.0 mm a round.")
  expect tab.has_text(css("#step-16.fails"), "runs 33.0 mm short")
}

test "the page says why, when a long round calls for an earlier start" {
  tab = open_tab("/")
  enter(tab, "Checked on", "2027-03-04")
  enter(tab, "Sprinkler rate", "0.28")
  enter(tab, "Reaches the soil", "73")
  tab.click("Sundays off")

  // From Friday, the last strip has 0.04 in to spare, gains 2.25 in, and then needs 2.40 in.
  expect tab.texts(css("#step-10 .outcome")) == ["= Fri, Mar 12"]
  expect headline(tab) == "Start by Thursday, March 11"
  expect tab.has_text(css(".reason"), "7 days 12 h to get there, not counting Sundays.")
  expect tab.has_text(css(".reason"), "to last through a long round later")
  expect tab.has_text(css("#step-18"), "a long round would leave a strip short")
}

test "at 11 pm, the offers and the gauges begin the next morning" {
  tab = open_at("2027-06-07T23:00:00")
  enter(tab, "Soil moisture", "60")
  expect verdict(tab) == "The line can't keep up whenever you start"
  expect offers(tab) == ["Move every 6 h", "Water only 9 strips"]
  expect_gauges_from(tab, "Tue, Jun 8")
  tab.click(each("Move every 6 h", "Water only 9 strips"))
  expect verdict(tab) == "Start by Tuesday, June 8 at 6 am tomorrow"
}

test "at 6:00 am today's start still counts, and a page that's left open sees it go" {
  tab = open_at("2027-06-07T06:00:{each("00", "58")}")
  enter(tab, "Soil moisture", "60")
  expect offers(tab) == ["Move every 8 h", "Water only 11 strips"]
  expect_gauges_from(tab, "Mon, Jun 7")
  wait(61s)
  expect offers(tab) == ["Move every 6 h", "Water only 9 strips"]
  expect_gauges_from(tab, "Tue, Jun 8")
}

test "once Saturday's start has gone, the next is Monday's, unless she works on Sundays" {
  tab = open_at("2027-06-12T09:00:00")
  enter(tab, "Soil moisture", "70")
  tab.click(role(:switch, "Sundays off"))
  expect verdict(tab) == "The line can't keep up whenever you start"
  expect offers(tab) == ["Move every 9 h", "Water only 12 strips"]
  expect_gauges_from(tab, "Mon, Jun 14")
  enter(tab, "Soil moisture", "71")
  expect offers(tab) == ["Work on Sundays", "Move every 9 h", "Water only 12 strips"]
  tab.click("Work on Sundays")
  expect verdict(tab) == "Start by Sunday, June 13 at 6 am tomorrow"
}

test "a date that's today says so when its start has gone, and the working stays as it was" {
  tab = open_example()
  enter(tab, "Soil moisture", "68")
  expect verdict(tab) == "Start by Monday, June 7 at 6 am today" and warnings(tab).is_empty()
  working = tab.texts(css(".working li"))
  wait(18h)
  expect verdict(tab) == "Start by Monday, June 7 That was at 6 am today."
  expect warnings(tab)
    == ["If the line isn't running yet, start it now. The far strips may run short."]
  expect tab.texts(css(".working li")) == working
  wait(61m)
  expect verdict(tab) == "Start by Monday, June 7 That was yesterday."
  expect warnings(tab) == ["If the line isn't running yet, check the soil again."]
  expect tab.texts(css(".working li")) == working
}

test "her own field keeps its date as the days pass" {
  tab = open_at("2027-03-01T05:00:00")
  enter(tab, "Hours between moves", "24")
  for words in [
    "at 6 am tomorrow",
    "at 6 am today",
    "That was yesterday.",
    "That was 2 days ago.",
  ] {
    expect tab.texts(css(".verdict")) == ["Start by Tuesday, March 2 {words}"]
    expect tab.is_visible(css(".when.danger")) == (words != "at 6 am tomorrow")
    wait(24h)
  }

  expect tab.has_text(css(".reason"), "check the soil again")
}

test "a start goes at 6:01 by the device's clock, in any zone and when the clocks change" {
  (zone, six_oh_one) = each(
    ("America/Denver", "2027-03-14T06:01:00-06:00"),
    ("America/Denver", "2027-11-07T06:01:00-07:00"),
    ("Australia/Adelaide", "2027-06-07T06:01:00+09:30"),
  )
  gone_at = time.parse(six_oh_one) else panic("that isn't a time")
  tab = open_blank_tab()
  tab.set_time_zone(zone)
  wait(gone_at - 5h - Clock.now())
  tab.visit("/")
  enter(tab, "Soil moisture", "68")

  // She's in the middle of typing as it goes.
  tab.type("Root depth", "3.")
  wait(gone_at - 1s - Clock.now())
  expect tab.texts(css(".when")) == ["at 6 am today"]
  wait(2s)
  expect tab.texts(css(".when")) == ["That was at 6 am today."] and tab.value("Root depth") == "3."
}

test "with no date, a soil check that's still to come is named until its day" {
  tab = open_at("2027-06-07T23:00:00")
  enter(tab, "Checked on", "2027-06-15")
  enter(tab, "Soil moisture", "65")
  expect verdict(tab) == "The line can't keep up whenever you start, from Tue, Jun 15 on"
  expect offers(tab) == ["Move every 10 h", "Water only 14 strips"]
  expect_gauges_from(tab, "Tue, Jun 15")
  enter(tab, "Checked on", "2027-06-08")
  expect verdict(tab) == "The line can't keep up whenever you start, from Tue, Jun 8 on"
  wait(61m)
  expect verdict(tab) == "The line can't keep up whenever you start"
}

test "with a cutting, the answer says when the water goes off" {
  tab = open_with_cutting("07-05")
  expect headline(tab) == "Start by Tuesday, June 15"
  expect tab.texts(css(".reason p")) == [
    "The water goes off on Thu, Jul 1, for the cutting on Mon, Jul 5. "
      + "Check the soil again once the hay is off.",
    "The last strip has water for 16 days 16 h, until Wed, Jun 23, 10 pm. "
      + "The line needs 7 days 12 h to get there. "
      + "It starts sooner than that calls for, to last until the cutting. See the working.",
  ]
}

test "the date for a cutting outlasts other units, a reload and the clock" {
  set_time_limit(120s)
  tab = open_with_cutting("06-25")
  expect headline(tab) == "Start by Sunday, June 13"
  tab.click("Millimeters")
  expect headline(tab) == "Start by Sunday, June 13"
  working = tab.texts(css(".working li"))
  tab.close()
  later = open_at("2027-06-26T15:00:00")
  expect headline(later) == "Start by Sunday, June 13"
    and later.texts(css(".working li")) == working
  enter(later, "Dry days before it", "0")
  expect headline(later) == "Start by Wednesday, June 16"
}

test "soil that lasts unwatered needs no start, even if it ends on the stress line" {
  tab = open_with_cutting("06-23")
  for use in ["0.24", "0.25"] {
    enter(tab, "Daily crop use", use)
    expect verdict(tab) == "No water needed before the cutting"
    expect tab.texts(css(".reason .cutting")) == ["Check the soil again once the hay is off."]
    expect tab.count(css(".failing, .fails")) == 0
  }
}

test "a line that loses a little each round can last until a cutting" {
  tab = open_example()
  enter(tab, "Soil moisture", "100")
  enter(tab, "Daily crop use", "0.34")
  expect headline(tab) == "The line can't keep up"
  enter(tab, "Next cutting", "2027-07-05")
  expect headline(tab) == "Start by Saturday, June 12" and tab.count(css(".fails")) == 0
}

test "if a sooner start isn't safe, she's told to start on the day, and which days to avoid" {
  tab = open_with_cutting("07-04")
  enter(tab, "Hours between moves", "18")
  enter(tab, "Dry days before it", "6")
  expect headline(tab) == "Start on Saturday, June 12"
  expect warnings(tab) == ["Don't start on: Tue, Jun 8; Fri, Jun 11."]
}

test "a cutting stops counting while the soil check is after it" {
  tab = open_with_cutting("06-25")
  enter(tab, "Checked on", "2027-06-28")
  expect headline(tab) == "Start by Wednesday, July 7" and messages(tab) == [left_out]
  expect tab.count(css(".reason .cutting")) == 0
  enter(tab, "Checked on", "2027-06-07")
  expect headline(tab) == "Start by Sunday, June 13" and tab.count(role(:alert)) == 0
}

fn gone_by(day: Str) -> Text {
  "The cutting on {day} has gone by. Check the soil again, and enter your next cutting."
}

test "from the day after the cutting, the page says that it has gone by" {
  set_time_limit(120s)
  open_with_cutting("06-20").close()
  tab = open_at("2027-06-20T23:00:00")
  expect warnings(tab).is_empty() and tab.is_visible("Check the soil again once the hay is off.")
  wait(1h + 1s)
  expect warnings(tab) == [gone_by("Sun, Jun 20")]
  tab.close()
  later = open_at("2027-08-20T05:00:00")
  expect verdict(later) == "No water needed before the cutting"
  expect warnings(later) == [gone_by("Sun, Jun 20")]
  expect not later.has_text(css(".reason"), "once the hay is off")
}

test "a line that couldn't keep up still points to its step once the cutting has gone by" {
  set_time_limit(120s)
  tab = open_with_cutting("07-05")
  enter(tab, "Root depth", "2.50")
  tab.close()
  later = open_at("2027-07-10T05:00:00")
  expect headline(later) == "The line can't keep up"
  expect warnings(later) == [gone_by("Mon, Jul 5")] and later.count(css(".remedies")) == 0
  expect later.count(css(".reason a[href^='#step-']")) == 1 and later.count(css(".fails")) == 1
}

test "the paragraphs under the headline come in order, before a cutting and after it" {
  set_time_limit(120s)
  tab = open_with_cutting("07-04")
  enter(tab, "Hours between moves", "18")
  enter(tab, "Dry days before it", "6")
  tab.close()
  water_off = "The water goes off on Mon, Jun 28, for the cutting on Sun, Jul 4."
  last_strip = "The last strip has water for 16 days 16 h, until Wed, Jun 23, 10 pm. "
    + "The line needs 11 days 6 h to get there. See the working."
  on_the_day = open_at("2027-06-12T15:00:00")
  expect headline(on_the_day) == "Start on Saturday, June 12"
  expect on_the_day.texts(css(".reason p")) == [
    "Don't start on: Tue, Jun 8; Fri, Jun 11.",
    "{water_off} Check the soil again once the hay is off.",
    last_strip,
    "If the line isn't running yet, start it now. The far strips may run short.",
  ]
  on_the_day.close()
  expect open_at("2027-07-05T05:00:00").texts(css(".reason p"))
    == [gone_by("Sun, Jul 4"), water_off, last_strip]
}

const advising: List<Text> = [
  "check the soil", "start it", "start as soon", "don't start", "change", "would do", "no time",
]

test "whatever the verdict, a past cutting replaces the advice, and moves no date" {
  set_time_limit(5m)
  (changes, named) = each(
    (["cutting=2027-06-25"], some("Fri, Jun 25")),
    (["cutting=2027-07-04", "hours=18", "dry=6"], some("Sun, Jul 4")),
    (["cutting=2027-06-08"], some("Tue, Jun 8")),
    (["cutting=2027-09-05", "moisture=60", "sundays=off"], some("Sun, Sep 5")),
    (["cutting=2027-06-07"], none),
    (["cutting=2027-09-06"], none),
  )
  var plan: Text = first_plan
  for change in changes { plan = altered(plan, change) }
  tab = open_example()
  tab.visit("/#{plan}")
  answer = (headline(tab), tab.texts(css(".working li")))
  cut_on = time.Date.parse(tab.value("Next cutting")) else panic("it has a cutting")
  tab.close()

  // `open_at` can land a fraction of a millisecond early, so it isn't given midnight itself.
  for (days, hour) in [(0, "23:59:00"), (1, "00:00:01"), (400, "12:00:00")] {
    later = open_at("{cut_on.plus_days(days) else panic("that's a date")}T{hour}")
    expect (headline(later), later.texts(css(".working li"))) == answer
    said = later.texts(css(".reason p"))
    if days > 0 and named is some(day) {
      expect said[0] == gone_by(day) and offers(later).is_empty()
      expect advising.filter(words => said[1..].join(" ").lower_ascii().contains(words)).is_empty()
    } else {
      expect not said.any(it => it.contains("has gone by"))
    }

    later.close()
  }
}
