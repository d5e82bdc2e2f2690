import test_tabs { BrowserTab, css, open_tab, role }
import ./helpers { enter, headline, level, missed_strips, open_at, open_with_cutting, step_name }

with test_tabs

fn cost(tab: BrowserTab) -> Text { tab.texts(css(".cost p")).join("") }

fn short_strips(tab: BrowserTab) -> List<Text> { tab.texts(css(".gauge.short .strip-number")) }

test "the last strips pay for longer sets, and the plan is left alone" {
  tab = open_tab("/")
  tab.type("Try longer sets", "14")
  expect cost(tab)
    == "The last strip waits 1 day 6 h longer, and is found 0.26 in below the stress line. "
      + "You'd have to start by Mon, Mar 8."
  expect short_strips(tab) == ["15", "16"]
  expect level(tab, "#gauge-16 .water") == 41.75 and level(tab, "#gauge-16 .planned") == 45.5
  expect headline(tab) == "Start by Wednesday, March 10"
  tab.click("Later round")
  expect cost(tab).starts_with("The last strip waits 2 days 14 h longer for round 2,")
  expect level(tab, "#gauge-16 .planned") == 54.5
  tab.click("Earlier round")
  tab.click("Put it back")
  expect short_strips(tab).is_empty() and tab.count(css(".planned")) == 0
}

test "a Sunday off can be tried, and then made the plan" {
  tab = open_tab("/")
  tab.click("I take Sundays off")
  expect cost(tab)
    == "The last strip waits 1 day longer, and is found 0.20 in below the stress line. "
      + "You'd have to start by Tue, Mar 9."
  expect tab.texts(css(".gauge .day"))[7..9] == ["Sat 13", "Mon 15"]
  tab.type("Try longer sets", "13")
  tab.click("Make it my plan")
  expect tab.is_checked(role(:switch, "Sundays off")) and tab.value("Hours between moves") == "13"
  expect headline(tab) == "Start by Monday, March 8" and short_strips(tab).is_empty()
  expect tab.is_disabled("Make it my plan") and tab.is_disabled("Put it back")
}

test "starting one day late is too late" {
  tab = open_tab("/")
  tab.type("Try another start", "1")
  expect short_strips(tab) == ["15", "16"]
  expect cost(tab)
    .ends_with("0.20 in below the stress line. The latest start is still Wed, Mar 10.")
}

test "the table and the chart follow the change that's being tried" {
  tab = open_tab("/")
  tab.type("Try longer sets", "14")
  tab.type("Try another start", "1")

  // The last strip waits 450 h and gets 3.12 in. Each round then takes 224 h.
  tab.hover(css(".balance"))
  expect tab.texts(css(".balance tbody tr:has(td + td)"))[15]
    == "16 Sat, Mar 20, 12 am 7.60 in 3.12 in 4.50 in 0.00 in 6.22 in"
  expect tab.texts(css(".visit.short")) == ["Round 1 Mar 20 3.10 in"]
  expect tab.texts(css(".visit"))[1] == "Round 2 Mar 29 3.98 in"
}

test "a trial that can't work says so" {
  tab = open_tab("/")
  tab.type("Try longer sets", "24")
  tab.click("I take Sundays off")
  expect cost(tab).ends_with("The line couldn't keep up, whenever you started.")
}

test "a tried start is never on a Sunday off, or before the soil was checked" {
  tab = open_tab("/")
  tab.type("Try another start", "-3")
  expect tab.is_visible("I start on Sun, Mar 7")
  tab.click("I take Sundays off")
  expect tab.is_visible("I start on Mon, Mar 8")
  enter(tab, "Soil moisture", "70")
  expect tab.is_visible("I start on Mon, Mar 1")
}

test "a shortfall in a later round is pointed out" {
  tab = open_at("2027-03-01T05:00:00")
  enter(tab, "Sprinkler rate", "0.2")

  // The last strip has 2.20 in to spare in round 1, and loses 0.27 in a round.
  expect short_strips(tab).is_empty()
  tab.click("A strip first runs short in round 10")
  expect tab.is_visible("Round 10") and short_strips(tab) == ["15", "16"]
}

test "a result of a trial lights up what's being tried" {
  tab = open_tab("/")
  tab.type("Try longer sets", "14")
  tab.type("Try another start", "1")
  tab.click("I take Sundays off")
  tab.click("Later round")
  tab.hover(css(".readout .chip", text: "3.12 in"))
  expect not tab.texts(css("[data-glow$=source]")).has("2.64 in")
  expect tab.texts(css(".what-if [data-glow=source]")) == ["I move the line every 14 h"]
  tab.hover(css(".readout p:first-child .chip"))
  expect tab.texts(css(".what-if [data-glow=source]"))
    == ["I move the line every 14 h", "I start on Thu, Mar 11", "I take Sundays off"]
}

test "a trial says if the latest start that it names has gone" {
  (hour, ending) = each(("05", ""), ("23", " That has gone by."))
  tab = open_at("2027-06-07T{hour}:00:00")
  enter(tab, "Soil moisture", "72")
  expect headline(tab) == "Start by Tuesday, June 8"
  tab.type("Try longer sets", "13")
  expect cost(tab).ends_with("You'd have to start by Mon, Jun 7.{ending}")
  tab.click("Put it back")
  tab.type("Try another start", "1")
  expect cost(tab).ends_with("The latest start is still Tue, Jun 8.")
  enter(tab, "Soil moisture", "68")
  expect cost(tab).ends_with("The latest start is still Mon, Jun 7.{ending}")
}

test "a trial names the strips that run short by the cutting, whichever round is showing" {
  tab = open_with_cutting("07-05")
  tab.type("Try another start", "1")
  ending =
    " Strips 15 and 16 would run short by the cutting. The latest start is still Tue, Jun 15."
  expect short_strips(tab).is_empty()
  expect cost(tab)
    == "The last strip waits 1 day longer, and is found 0.04 in above the stress line.{ending}"
  tab.click("Later round")
  expect missed_strips(tab) == [15, 16] and tab.texts(css(".gauge.short .left")) == ["3.52", "3.52"]
  expect cost(tab)
    == "The last strip gets no set in round 2, and is 0.08 in below the stress line at the cutting.{ending}"
  tab.click("Later round")
  expect cost(tab) == "The last strip is 0.08 in below the stress line at the cutting.{ending}"
  expect level(tab, "#gauge-16 .planned") == 77.0

  // This start has a third round.
  tab.type("Try another start", "-8")
  expect step_name(tab) == "At the cutting" and not cost(tab).contains("would run short")
  tab.click("Earlier round")
  expect cost(tab).starts_with("The last strip gains a set in round 3, and is found 2.48 in above")
}

test "a trial says start on, if a sooner day isn't safe" {
  set_time_limit(120s)
  tab = open_with_cutting("07-04")
  enter(tab, "Dry days before it", "6")
  tab.type("Try longer sets", "18")
  expect cost(tab).ends_with("You'd have to start on Sat, Jun 12.")
  tab.click("Make it my plan")
  expect headline(tab) == "Start on Saturday, June 12"
  tab.type("Try another start", "-1")
  expect cost(tab)
    .ends_with(". Strip 7 would run short by the cutting. You'd have to start on Sat, Jun 12.")
  for _ in 0..2 { tab.click("Later round") }
  expect short_strips(tab) == ["7"] and tab.texts(css(".gauge.short .left")) == ["3.56"]
}

test "a start that's too late for any set has only the cutting to show" {
  tab = open_with_cutting("06-25")
  tab.type("Try another start", "3")
  expect cost(tab).contains("Strips 11, 12, 13, 14, 15 and 16 would run short by the cutting.")
  tab.type("Try another start", "8")
  expect step_name(tab) == "At the cutting" and tab.is_disabled("Earlier round")
  expect short_strips(tab).size == 16 and level(tab, "#gauge-16 .planned") == 74.0
  tab.click("Put it back")
  expect step_name(tab) == "Round 1"
}

test "a shortfall that comes only at the cutting is pointed out" {
  tab = open_with_cutting("07-05")
  enter(tab, "Root depth", "2.5")
  tab.click("A strip runs short by the cutting")
  expect step_name(tab) == "At the cutting" and short_strips(tab) == ["1", "2"]
}
