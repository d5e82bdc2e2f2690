import test_tabs { css, open_tab, role }
import ./inputs { enter, headline }

with test_tabs

test "a slow line is offered the smallest changes that work" {
  tab = open_tab("/")
  enter(tab, "Sprinkler rate", "0.23")

  // 0.23 × 13 × 75% is 2.2425 in against 2.24 used, and 1.8975 in is enough for 15 strips.
  expect tab.texts(css(".remedies button"))
    == ["Move every 14 h", "Sprinkle at 0.24 in/h", "Water only 15 strips"]
  tab.click("Move every 14 h")
  expect headline(tab) == "Start by Monday, March 8"
}

test "working on Sundays is offered if that's enough" {
  tab = open_tab("/")
  enter(tab, "Sprinkler rate", "0.25")
  tab.click(role(:switch, "Sundays off"))
  tab.click("Work on Sundays")
  expect headline(tab) == "Start by Wednesday, March 10"
}

test "a late check calls for shorter sets, and nothing saves a field that's already stressed" {
  tab = open_tab("/")
  enter(tab, "Soil moisture", "60")
  expect tab.texts(css(".remedies button")) == ["Move every 8 h", "Water only 11 strips"]
  enter(tab, "Soil moisture", "40")
  expect tab.texts(css(".remedies"))
    == ["No one change to the line would be enough. Start as soon as you can."]
}
