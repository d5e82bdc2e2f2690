import test_tabs { css, open_tab }
import ./field { Input }
import ./helpers { enter, open_with_cutting }

with test_tabs

test "the page opens on the example's date, with its working" {
  tab = open_tab("/")
  expect tab.texts(css(".verdict")) == ["Start by Wednesday, March 10 at 6 am, 9 days from now"]
  expect tab.texts(css(".reason p")) == [
    "The last strip has water for 16 days 16 h, until Wed, Mar 17, 10 pm. "
      + "The line needs 7 days 12 h to get there. See the working.",
    "This is an example field. Drag or type your own figures.",
  ]
  expect tab.count(css(".working li")) == 15 and tab.count(css(".fails")) == 0
  expect tab.texts(css("#step-5"))
    == ["5 The hay takes this long to use it. 4.00 in ÷ 0.24 in/day = 16 days 16 h"]
}

test "nothing is cut off, on a phone or a desk, with the most strips" {
  set_time_limit(120s)
  tab = open_tab("/")
  tab.resize(each(340, 980, 1280), 800)
  tab.click("Millimeters")
  tab.type("Strips slider", "48")
  expect not tab.overflows_horizontally(css("html"))
  tab.hover(css(".balance"))
  expect not tab.overflows_horizontally(css(".balance td"))
}

test "the page copes with every input at either limit" {
  set_time_limit(120s)
  tab = open_tab("/")
  tab.click("Sundays off")
  for key in each(["home", "end"], ["end", "home"]) {
    // A cutting shortens the chart, so it has a test of its own below.
    for input in Input.all.filter(it => it != :cutting) {
      tab.press_in("{input.label} slider", key)
      expect tab.count(css(".gauge")) == tab.value("Strips").to_int()
      expect tab.count(css(".visit")) == 4
    }
  }
}

test "the page survives random use" {
  set_time_limit(120s)
  open_tab("/").run_random_steps(60)
}

test "it survives random use with a cutting" {
  set_time_limit(120s)
  open_with_cutting("07-05").run_random_steps(60)
}

test "it copes with a cutting and every other input at either limit" {
  set_time_limit(120s)
  tab = open_with_cutting(each("06-08", "09-05"))
  tab.click("Sundays off")
  for key in each(["home", "end"], ["end", "home"]) {
    for input in Input.all.filter(it => not it.is_date()) {
      tab.press_in("{input.label} slider", key)
      expect tab.count(css(".gauge")) == tab.value("Strips").to_int()
      expect tab.count(css(".visit")) > 0 and tab.is_visible("You cut in the morning.")
    }
  }
}

test "the most rounds that fit before a cutting can all be seen" {
  set_time_limit(120s)
  tab = open_with_cutting("09-05")
  enter(tab, "Soil moisture", "40")
  for label in ["Strips", "Hours between moves"] { tab.press_in("{label} slider", "end") }
  tab.click("Later round")
  for label in ["Strips", "Hours between moves", "Dry days before it"] {
    tab.press_in("{label} slider", "home")
  }

  tab.click("Earlier round")
  expect tab.texts(css(".rounds > span")) == ["Round 360"]
  expect tab.texts(css(".readout p:first-child .chip")) == ["Sun, Sep 5, 3 am"]
}
