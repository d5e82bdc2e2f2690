import test_tabs { BrowserTab, css, open_tab, role }
import ./helpers { enter, level, open_at, open_with_cutting }

with test_tabs

test "the chart follows the chosen strip through four rounds at a time" {
  tab = open_tab("/")
  expect tab.attribute(css(".plot polyline"), "points")
    == "0.0,5.0 40.7,54.5 40.7,21.5 60.5,45.5 60.5,12.5 80.2,36.5 80.2,3.5 100.0,27.5 100.0,0.0"
  expect tab.texts(css(".visit")) == [
    "Round 1 Mar 17 3.64 in",
    "Round 2 Mar 25 4.36 in",
    "Round 3 Apr 2 5.08 in",
    "Round 4 Apr 10 5.80 in",
  ]
  first_visit = tab.attribute(css(".visit:first-child .marker"), "style") else ""
  expect first_visit.contains("40.7") and first_visit.contains("45.5%")
  for n in 1..=4 {
    marker = tab.bounding_box(css(".visit:nth-child({n}) .marker"))
    caption = tab.bounding_box(css(".visit:nth-child({n}) .caption"))
    expect (caption.x + caption.width / 2.0 - marker.x).abs() < 1.0
  }

  expect level(tab, ".plot .stress") == 45.0
  tab.click(css("#gauge-1"))
  for _ in 0..5 { tab.click("Later round") }
  expect tab.texts(css(".chart h2")) == ["Strip 1, round after round"]
  expect tab.texts(css(".visit"))[0] == "Round 5 Apr 11 6.08 in"
}

test "a strip that dries out runs along the bottom" {
  tab = open_at("2027-03-01T05:00:00")

  // Its 0.80 in is gone after 80 of the chart's 756 hours, and the line comes after 180.
  enter(tab, "Soil moisture", "10")
  points = tab.attribute(css(".plot polyline"), "points") else ""
  expect points.starts_with("0.0,90.0 10.6,100.0 23.8,100.0 23.8,67.0 ")
}

test "a long wait before short rounds gets only half of the chart" {
  tab = open_tab("/")

  // Three days before the line comes, the strip still has 4.36 in.
  enter(tab, "Strips", "2")
  points = tab.attribute(css(".plot polyline"), "points") else ""
  expect points.starts_with("0.0,45.5 50.0,54.5 ")
}

fn expect_labels_apart(tab: BrowserTab) {
  boxes = [1, 2, 3, 4].map(n => tab.bounding_box(css(".visit:nth-child({n}) .caption")))
  for n in 1..4 { expect boxes[n - 1].x + boxes[n - 1].width <= boxes[n].x }
  expect not tab.overflows_horizontally(css("html"))
}

test "a Sunday off among short rounds doesn't run the labels together on a phone" {
  tab = open_tab("/")
  tab.resize(360, 800)
  enter(tab, "Strips", "2")
  enter(tab, "Checked on", "2027-03-04")
  tab.click(role(:switch, "Sundays off"))
  expect_labels_apart(tab)
}

test "the widest labels stay apart and on the page, wherever a Sunday falls" {
  set_time_limit(120s)
  tab = open_tab("/")
  tab.resize(each(340, 980), 800)
  tab.click("Millimeters")
  tab.click(role(:switch, "Sundays off"))
  for label in ["Water storage", "Root depth"] { tab.press_in("{label} slider", "end") }
  for label in ["Strips", "Hours between moves"] { tab.press_in("{label} slider", "home") }
  for _ in 0..2 {
    for days_later in 0..7 {
      tab.type("Try another start", "{days_later}")
      expect_labels_apart(tab)
    }

    for _ in 0..4 { tab.click("Later round") }
  }
}

fn dry_percent(tab: BrowserTab) -> Text? { level(tab, ".dry-days").map(it => it.to_fixed(1)) }

test "the chart stops at the cutting, and marks the dry days" {
  tab = open_with_cutting("07-05")
  tab.click(css("#gauge-1"))
  expect tab.texts(css(".visit"))
    == ["Round 1 Jun 15 5.68 in", "Round 2 Jun 23 6.08 in", "Cutting Jul 5 5.12 in"]

  // The sets are on days 8 and 16 of 28, and the last four are dry.
  expect tab.attribute(css(".plot polyline"), "points")
    == "0.0,5.0 28.6,29.0 28.6,0.0 57.1,24.0 57.1,0.0 100.0,36.0"
  expect dry_percent(tab) == "14.3"
  enter(tab, "Dry days before it", "0")
  expect tab.count(css(".dry-days")) == 0
}

test "with no set, the chart runs from the soil check to the cutting" {
  tab = open_with_cutting("06-23")
  expect tab.attribute(css(".plot polyline"), "points") == "0.0,5.0 100.0,53.0"
  expect tab.texts(css(".visit")) == ["Cutting Jun 23 3.76 in"] and dry_percent(tab) == "25.0"

  // The water was already off at the soil check.
  enter(tab, "Next cutting", "2027-06-09")
  expect dry_percent(tab) == "100.0"
}

test "a far cutting comes into the chart with the last rounds, and its label fits a phone" {
  set_time_limit(120s)
  tab = open_with_cutting("09-05")
  tab.resize(340, 800)
  expect tab.count(css(".dry-days")) == 0
  for _ in 0..8 { tab.click("Later round") }
  expect tab.texts(css(".visit"))[2..] == ["Round 9 Aug 26 6.08 in", "Cutting Sep 5 5.72 in"]
  expect tab.is_visible("Dry days")
  expect_labels_apart(tab)
}
