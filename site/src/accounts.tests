import test_tabs { css, open_tab }
import ./helpers { open_with_cutting }

with test_tabs

test "every strip's account is listed, and follows the round and the units" {
  tab = open_tab("/")
  tab.hover(css(".balance"))
  rows = tab.texts(css(".balance tbody tr:has(td + td)"))
  expect rows.size == 16
  expect rows[0] == "1 Wed, Mar 10, 6 am 7.60 in 2.64 in 2.16 in 0.08 in 8.00 in"
  expect rows[15] == "16 Wed, Mar 17, 6 pm 7.60 in 2.64 in 3.96 in 0.00 in 6.28 in"

  // Each rounded by itself, this row would be 193.0 + 134.1 − 149.4 − 0.0, which isn't 177.8.
  tab.click("Later round")
  tab.click("Millimeters")
  tab.hover(css(".balance"))
  expect tab.texts(css(".balance tbody tr:has(td + td)"))[15]
    == "16 Thu, Mar 25, 6 pm 193.0 mm 134.2 mm 149.4 mm 0.0 mm 177.8 mm"
}

test "the largest field's accounts all show, and fit a small laptop" {
  tab = open_tab("/")
  tab.resize(1100, 800)
  tab.press_in("Strips slider", "end")
  expect tab.count(css(".balance tbody tr:has(td + td)")) == tab.count(css(".gauge"))
  expect not tab.overflows_horizontally(css(".balance"))
}

// The depths in some text, counted in their last digits.
fn depths(text: Str) -> List<Int> {
  text.words()
    .list()
    .filter(word => word.has('.'))
    .filter_map(word => word.replace(".", "").to_int())
}

test "the digits that are printed add up, in every row and under the gauges" {
  set_time_limit(120s)
  tab = open_tab("/")
  tab.click("Millimeters")
  for _ in 0..3 {
    tab.hover(css(".balance"))
    rows = tab.texts(css(".balance tbody tr:has(td + td)")) + tab.texts(css(".readout .account"))
    expect rows.size == 17
    for row in rows {
      expect depths(row) is [starting, irrigation, crop_use, drainage, remaining]
        and starting + irrigation - crop_use - drainage == remaining
    }

    tab.click("Later round")
  }
}

test "a strip with no set has its account at the cutting, as they all do in the last step" {
  tab = open_with_cutting("07-05")
  tab.type("Try another start", "1")
  tab.click("Later round")
  tab.hover(css(".balance"))
  expect tab.texts(css(".balance tbody tr:has(td + td)"))[13..15] == [
    "14 Wed, Jun 30, 6 pm 7.60 in 5.28 in 5.64 in 0.00 in 7.24 in",
    "15 No set 7.60 in 2.64 in 6.72 in 0.00 in 3.52 in",
  ]
  tab.click("Later round")
  tab.hover(css(".balance"))
  expect tab.texts(css(".balance tbody tr:has(td + td)"))[13..15] == [
    "14 Mon, Jul 5, 6 am 7.60 in 5.28 in 6.72 in 0.00 in 6.16 in",
    "15 Mon, Jul 5, 6 am 7.60 in 2.64 in 6.72 in 0.00 in 3.52 in",
  ]
}
