import test_tabs { BrowserTab, css, open_tab, role }
import ./gauges { level }
import ./inputs { enter, headline, open_at }

with test_tabs

fn cost(tab: BrowserTab) -> Text { tab.texts(css(".cost p")).join("") }

fn short_strips(tab: BrowserTab) -> List<Text> { tab.texts(css(".gauge.short .strip-number")) }

test "the last strips pay for longer sets, and the plan is left alone" {
  tab = open_tab("/")
  tab.type("Try longer sets", "14")
  expect cost(tab)
    == "The last strip waits 1 day 6 h longer, and is found 0.26 in below the stress line. "
      + "You'd have to start by Mon, Mar 8."
  expect short_strips(tab) == ["15", "16"]
  expect level(tab, "#gauge-16 .water") == 41.75 and level(tab, "#gauge-16 .planned") == 45.5
  expect headline(tab) == "Start by Wednesday, March 10"
  tab.click("Later round")
  expect cost(tab).starts_with("The last strip waits 2 days 14 h longer for round 2,")
  expect level(tab, "#gauge-16 .planned") == 54.5
  tab.click("Earlier round")
  tab.click("Put it back")
  expect short_strips(tab).is_empty() and tab.count(css(".planned")) == 0
}

test "a Sunday off can be tried, and then made the plan" {
  tab = open_tab("/")
  tab.click("I take Sundays off")
  expect cost(tab)
    == "The last strip waits 1 day longer, and is found 0.20 in below the stress line. "
      + "You'd have to start by Tue, Mar 9."
  expect tab.texts(css(".gauge .day"))[7..9] == ["Sat 13", "Mon 15"]
  tab.type("Try longer sets", "13")
  tab.click("Make it my plan")
  expect tab.is_checked(role(:switch, "Sundays off")) and tab.value("Hours between moves") == "13"
  expect headline(tab) == "Start by Monday, March 8" and short_strips(tab).is_empty()
  expect tab.is_disabled("Make it my plan") and tab.is_disabled("Put it back")
}

test "starting one day late is too late" {
  tab = open_tab("/")
  tab.type("Try another start", "1")
  expect short_strips(tab) == ["15", "16"]
  expect cost(tab)
    .ends_with("0.20 in below the stress line. The latest start is still Wed, Mar 10.")
}

test "the table and the chart follow the change that's being tried" {
  tab = open_tab("/")
  tab.type("Try longer sets", "14")
  tab.type("Try another start", "1")

  // The last strip waits 450 h and gets 3.12 in. Each round then takes 224 h.
  tab.hover(css(".balance"))
  expect tab.texts(css(".balance tbody tr:has(td + td)"))[15]
    == "16 Sat, Mar 20, 12 am 7.60 in 3.12 in 4.50 in 0.00 in 6.22 in"
  expect tab.texts(css(".visit.short")) == ["Round 1 Mar 20 3.10 in"]
  expect tab.texts(css(".visit"))[1] == "Round 2 Mar 29 3.98 in"
}

test "a trial that can't work says so" {
  tab = open_tab("/")
  tab.type("Try longer sets", "24")
  tab.click("I take Sundays off")
  expect cost(tab).ends_with("The line couldn't keep up, whenever you started.")
}

test "a tried start is never on a Sunday off, or before the soil was checked" {
  tab = open_tab("/")
  tab.type("Try another start", "-3")
  expect tab.is_visible("I start on Sun, Mar 7")
  tab.click("I take Sundays off")
  expect tab.is_visible("I start on Mon, Mar 8")
  enter(tab, "Soil moisture", "70")
  expect tab.is_visible("I start on Mon, Mar 1")
}

test "a shortfall in a later round is pointed out" {
  tab = open_at("2027-03-01T05:00:00")
  enter(tab, "Sprinkler rate", "0.2")

  // The last strip has 2.20 in to spare in round 1, and loses 0.27 in a round.
  expect short_strips(tab).is_empty()
  tab.click("A strip first runs short in round 10")
  expect tab.is_visible("Round 10") and short_strips(tab) == ["15", "16"]
}

test "a result of a trial lights up what's being tried" {
  tab = open_tab("/")
  tab.type("Try longer sets", "14")
  tab.type("Try another start", "1")
  tab.click("I take Sundays off")
  tab.click("Later round")
  tab.hover(css(".readout .chip", text: "3.12 in"))
  expect not tab.texts(css("[data-glow$=source]")).has("2.64 in")
  expect tab.texts(css(".what-if [data-glow=source]")) == ["I move the line every 14 h"]
  tab.hover(css(".readout p:first-child .chip"))
  expect tab.texts(css(".what-if [data-glow=source]"))
    == ["I move the line every 14 h", "I start on Thu, Mar 11", "I take Sundays off"]
}

test "a trial says if the latest start that it names has gone" {
  (hour, ending) = each(("05", ""), ("23", " That has gone by."))
  tab = open_at("2027-06-07T{hour}:00:00")
  enter(tab, "Soil moisture", "72")
  expect headline(tab) == "Start by Tuesday, June 8"
  tab.type("Try longer sets", "13")
  expect cost(tab).ends_with("You'd have to start by Mon, Jun 7.{ending}")
  tab.click("Put it back")
  tab.type("Try another start", "1")
  expect cost(tab).ends_with("The latest start is still Tue, Jun 8.")
  enter(tab, "Soil moisture", "68")
  expect cost(tab).ends_with("The latest start is still Mon, Jun 7.{ending}")
}
